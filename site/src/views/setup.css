textarea { min-height: 12rem; max-height: 40dvh; }
