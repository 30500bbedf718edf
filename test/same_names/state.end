
3939292959 8486 11 2 4885
