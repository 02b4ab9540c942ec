# At most two keys in a box.
[10 20]

insert 30
   [20]
   /  \
[10]  [30]

insert 40
   [20]
   /  \
[10]  [30 40]

insert 50
   [20]
   /  \
[10]  [30 40 50]

insert 60
     [20 40]
    /    |  \
[10]  [30]  [50 60]
