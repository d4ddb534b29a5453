address: 14 Larch Avenue
child: Ada, 1988, 2007
child: José, 1991, 2009
lost: Ada, sandal, 1995, pond
lost: José, retainer, 2003
lost: José, toy car, 1998, tree
