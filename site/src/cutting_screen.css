@media screen { .cuts { max-height: 70vh } }
@media print { button { display: none } }
