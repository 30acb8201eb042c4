@import "stet/look";

@palette { color: #c8402f; gray: warm }

.stage { height: 100dvh }
.stage canvas { display: block; width: 100%; height: 100% }
