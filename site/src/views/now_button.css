button { flex: none; align-self: center; }
