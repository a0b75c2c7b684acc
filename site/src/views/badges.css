.badge { font-size: 0.7rem }
