Cy Diaz

insert 40
   [20]
   /  \
[10]  [40]

insert 30
   [20]
   /  \
[10]  [30 40]

insert 5
     [20]
     /  \
[5 10]  [30 40]
