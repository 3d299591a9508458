.caution { margin-top: 0.2rem; }
