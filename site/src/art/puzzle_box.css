.taken { opacity: 0; transition: opacity 0.1s 0.45s; }

@media (prefers-reduced-motion: no-preference) {
  .scuttling { animation: scuttle 1.6s ease-in-out infinite alternate; }
}

@keyframes scuttle {
  from { transform: translate(-7px, 22px) rotate(-3deg); }
  to { transform: translate(5px, 22px) rotate(3deg); }
}
