@media screen { .list-age { display: none } }

strong { display: block; margin-top: 0.5rem; padding: 0.5rem 0.75rem; border: 2px solid }
