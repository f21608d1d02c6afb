.choice { grid-template-columns: 1rem 7.6rem 1fr 4.3rem; min-height: 1.8rem }
.name { white-space: nowrap }
.name small { font-size: 0.72rem }

/* Two lines fit in a row's height, so a brush neither narrows the bars nor moves the rows. */
.two-lines { margin-block: -0.2rem; font-size: 0.72rem; line-height: 1 }
