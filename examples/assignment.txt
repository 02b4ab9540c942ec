# Homework 3, with at most two keys in a box.
[10 20]
insert 30
insert 40
insert 50
