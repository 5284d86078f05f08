.summary { display: grid; grid-template-columns: 19rem minmax(0, 1fr); gap: 1.25rem }
@media (width < 50rem) { .summary { grid-template-columns: minmax(0, 1fr) } }

.at-a-glance { padding: 0; overflow: hidden }
.at-a-glance .stack { padding: 1rem; gap: 0.25rem }
