.seam { margin: 0; color: var(--cream) }
strong { color: var(--brass) }

/* A line breaks between the parts before it breaks inside one. */
span { display: inline-block }
