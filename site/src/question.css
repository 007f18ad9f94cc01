/* A long list scrolls, so that the question and its buttons stay in sight. */
.lines { max-height: 50dvh; margin: 0; overflow-y: auto; overflow-wrap: anywhere; list-style: disc }
.lines li + li { margin-top: 0.35rem }
