/* The crab moves to the arm only once that has had time to reach it. */
.caught { animation: appear 0.1s 0.45s backwards; }

@keyframes appear { from { opacity: 0; } }
