    0  node 1 crashes
    0  node 2 crashes
    0  node 4 reports T1 provisional (receipts from 0 of 3 owners)
    1  owner 0 stores T1
   41  fallback 3 holds T1 for owner 2
   41  fallback 3 holds T1 for owner 1

reference  object   status       owners   stored on  on fallbacks      treatment
T1         amphora  provisional  0, 1, 2  0          3 for 1, 3 for 2  Removed soluble salts

   50  node 3 crashes
  550  node 3 restarts
  550  node 1 restarts
  561  owner 1 stores T1
  562  fallback 3 drops T1, which owner 1 has acknowledged
  562  node 4 reports T1 confirmed (receipts from 2 of 3 owners)

reference  object   status     owners   stored on  on fallbacks  treatment
T1         amphora  confirmed  0, 1, 2  0, 1       3 for 2       Removed soluble salts

  570  node 0 reports T1 provisional (receipts from 0 of 3 owners)
  570  all faults end
  571  owner 2 stores T1
  572  node 0 reports T1 confirmed (receipts from 2 of 3 owners)
  582  fallback 3 drops T1, which owner 2 has acknowledged
  583  every owner has its records, and no hints are left

node  state  owns  holds as a fallback
0     up     T1    -
1     up     T1    -
2     up     T1    -
3     up     -     -
4     up     -     -

  583  messages: 134 sent, 0 repeated, 106 lost
