/* The margin keeps it clear of the bars when it's scrolled to. */
.news { flex-basis: 100%; scroll-margin-block: 5rem 14rem }
.row { display: flex }
