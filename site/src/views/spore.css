svg { width: 1.6em; height: 2em; flex: none; }

.pigment-soot { color: #18161a; }
.pigment-woad { color: #1f56c4; }
.pigment-madder { color: #c21d3a; }
.pigment-ochre { color: #b98600; }
