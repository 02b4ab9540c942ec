# At most two keys in a box.
[10]

insert 20
[10 20]

insert 30
[10 20 30]
