.choice { grid-template-columns: 1rem 7.6rem 1fr 4.3rem; min-height: 1.8rem }
.name { white-space: nowrap }
.name small { font-size: 0.72rem }
