node_a,node_b,start,end,bytes
sat-2,nairobi,2027-01-07T06:30:00Z,2027-01-07T06:38:00Z,4800000
svalbard,sat-1,2027-01-07T11:05:00Z,2027-01-07T11:15:00Z,6000000
sat-1,nairobi,2027-01-07T11:12:00Z,2027-01-07T11:20:00Z,4800000
