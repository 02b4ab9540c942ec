Bo Chen

insert 30
   [20]
   /  \
[10]  [30]

insert 40
   [20]
   /  \
[10]  [30 40]

insert 50
   [20]
   /  \
[10]  [30 40 50]
