# Keeping importers releasable

An importer's `stet release` proves some of this package again, and can refuse what `stet prove`
accepts here. A few places are written oddly for that reason, and each points to this page. If you
tidy one away, the package's own proof may well still pass.

## Keep a proof's lists away from ordinary code
A list that a spec function builds has no size limit, and ordinary code such as `sorted` or `min_by`
can't take one. An importer's release then refuses every claim that rests on that function, which
stops any program that makes a marked call.

- `in_rising_order`, in pass.stet, sorts by itself instead of calling `sorted`.
- `mean_gap_is_longer_than_an_entry`, in periods.stet, uses `worst_of` instead of `min_by`.

## Keep each `proved require` simple
An importer with `must terminate` or `must not panic` proves our loops and guards again. It can't do
so in a function whose `proved require` calls ordinary code, even to subtract two Moments or to make
a Duration such as `0s`. The error names a loop or a guard, and not the `proved require` that's at
fault. There are three ways round it.

- **Make the fact a condition of the claims.** The function requires only what its loops and guards
  need, such as that each step follows an earlier one. The rest becomes `claim if fact { … }`, which
  says as much, since the caller proves the fact. `queue_steps`, `next_step`, `add_steps` and
  `trace_back` in routing.stet do this, and so does `trace_series` in series.stet.
- **Use a plain `require`,** as `live_series` in series.stet does.
- **Put the fact in a type.** The `where` on `Caps`, in caps.stet, tells every function that has a
  `Caps` or a `Limits` that its duration is positive.

## When to run the scripts in slow/
`stet test --scripts` releases a program that makes every call, and a strict one that plans a plain
route. That misses some of these mistakes, such as one in series.stet. So also run these by hand,
from this folder. Each can take over a minute.

| Script | What it releases | Run it after changing |
|-|-|-|
| `sh slow/strict.sh` | The calls under each `must` line, alone and together | A claim, a `require`, a `where`, a spec function or a loop |
| `sh slow/readme.sh` | Each example in README.md, whose output it checks | Any of those, or an example |
