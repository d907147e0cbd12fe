Cases compared                500
  agreeing                    297
  differing only as approved  119
  disagreeing                  84
Mismatches                     90
  in 4 patterns                87
  unexplained                   3

APPROVED DIFFERENCES
  field  amount  cases  when                reason
  fee        +5    130  type is "transfer"  Transfers cost 5 more from 2026

TOTALS OF THE MISMATCHES
  field  new is higher  new is lower
  fee          +439.68       -340.73
  levy         +219.04             0

GROUPS
  difference                        mismatches    total
  levy is higher by 2%                      46  +219.04
  fee is higher by 25                       17     +425
  no result from the new system             12
  fee is lower by 25                        12     -300
  fee is lower by 10 to under 100            2   -40.73
  fee is higher by 10 to under 100           1   +14.68

PATTERNS
1. levy is higher by 2% when turnover is at least 450000
   Explains 46 mismatches, totaling +219.04 (from +4.50 to +4.99).
   Covers 47 cases: 47 disagreeing, 0 agreeing.
              case      old     new  turnover
   disagrees  C0009  227.00  231.54  454000
     agrees   C0244  215.50  215.50  431000    (also differs in filed)
   disagrees  C0182  247.50  252.45  495000
     agrees   C0102  218.00  218.00  436000    (also differs in filed)
   disagrees  C0294  239.00  243.78  478000
     agrees   C0470  209.00  209.00  418000    (also differs in filed)

2. fee is higher by 25 when type is "renewal" and filed is in February and sites is 2
   Explains 17 mismatches, totaling +425 (+25 each).
   Covers 17 cases: 17 disagreeing, 0 agreeing.
              case      old     new  type     filed       sites
   disagrees  C0032  260.00  285.00  renewal  2026-02-27  2
     agrees   C0211  380.00  380.00  new      2026-02-26  2      (also differs in turnover)
   disagrees  C0171  260.00  285.00  renewal  2026-02-21  2
     agrees   C0219  260.00  260.00  renewal  2026-03-09  2      (also differs in turnover)
   disagrees  C0307  260.00  285.00  renewal  2026-02-18  2
     agrees   C0338  220.00  220.00  renewal  2026-02-09  1      (also differs in turnover)

3. fee is lower by 25 when type is "new" and sites is at least 3 and region is "north"
   Explains 12 mismatches, totaling -300 (-25 each).
   Covers 12 cases: 12 disagreeing, 0 agreeing.
              case      old     new  type     sites  region
   disagrees  C0036  460.00  435.00  new      4      north
     agrees   C0494  340.00  340.00  renewal  4      north   (also differs in filed, turnover)
   disagrees  C0143  460.00  435.00  new      4      north
     agrees   C0495  380.00  380.00  new      2      north   (also differs in filed, turnover)
   disagrees  C0313  420.00  395.00  new      3      north
     agrees   C0183  420.00  420.00  new      3      west    (also differs in filed, turnover)

4. no result from the new system when type is "renewal" and region is blank
   Explains 12 mismatches.
   Covers 12 cases: 12 disagreeing, 0 agreeing.
              case       old        new  type     region
   disagrees  C0006  (given)  (missing)  renewal  (blank)
     agrees   C0116  (given)    (given)  new      (blank)  (also differs in filed, sites, turnover)
   disagrees  C0110  (given)  (missing)  renewal  (blank)
     agrees   C0373  (given)    (given)  renewal  west     (also differs in filed, turnover)
   disagrees  C0375  (given)  (missing)  renewal  (blank)
     agrees   C0001  (given)    (given)  new      (blank)  (also differs in filed, turnover)

UNEXPLAINED
  case   field     old     new  difference
  C0003  fee    210.00  196.85  -13.15
  C0023  fee    170.00  142.42  -27.58
  C0174  fee    300.00  314.68  +14.68
