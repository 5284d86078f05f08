.answers { display: grid; grid-template-columns: repeat(auto-fit, minmax(min(17rem, 100%), 1fr)); gap: 1.25rem }

/* Four answers go two by two, so that the job is beside the spring cut. */
.answers:has(> :global(#next-job)) { grid-template-columns: repeat(auto-fit, minmax(min(max(17rem, 40%), 100%), 1fr)) }
