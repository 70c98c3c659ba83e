textarea { min-height: 9rem }
