Ann Lee

[10 20]

insert 30
   [20]
   /  \
[10]  [30]

insert 40
   [20]
   /  \
[10]  [30 40]

insert 50
   __[20 40]_
  /     |    \
[10]  [30]  [50]
