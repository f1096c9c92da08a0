.slides, .lifts, .folds { transition: transform 0.6s, opacity 0.6s; }
.open .slides { transform: translateX(-34px); }
.open .lifts { transform: translate(30px, -10px) rotate(28deg); }
.open .folds { opacity: 0; }

.morsel { transition: opacity 0.6s; }
.eaten .morsel { opacity: 0.3; }
