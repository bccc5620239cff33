node_a,node_b,start,end,bytes
svalbard,sat-1,2027-01-07T00:00:00Z,2027-01-07T00:10:00Z,6000000
sat-1,sat-2,2027-01-07T00:04:00Z,2027-01-07T00:16:00Z,2400000
sat-2,nairobi,2027-01-07T00:30:00Z,2027-01-07T00:37:00Z,3100000
svalbard,sat-1,2027-01-07T01:35:05Z,2027-01-07T01:44:05Z,5400000
sat-1,sat-2,2027-01-07T01:39:00Z,2027-01-07T01:50:00Z,1800000
sat-2,nairobi,2027-01-07T02:02:00Z,2027-01-07T02:06:00Z,900000
svalbard,sat-1,2027-01-07T03:09:55Z,2027-01-07T03:20:25Z,6200000
sat-1,sat-2,2027-01-07T03:14:00Z,2027-01-07T03:24:00Z,2000000
svalbard,sat-1,2027-01-07T04:45:00Z,2027-01-07T04:55:00Z,5900000
sat-1,sat-2,2027-01-07T04:49:00Z,2027-01-07T05:01:00Z,2300000
