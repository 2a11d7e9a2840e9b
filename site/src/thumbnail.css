.thumbnail { width: 100% }
.kettle { fill: #6fc3c0; stroke: #6fc3c0; stroke-width: 0.3; stroke-linejoin: round }
.log { fill: #87633f }
.ember-blazing { fill: #ffc83d; stroke: #ffc83d }

/* It's hollow too, so that it doesn't take an eye for color. */
.ember-fading { fill: #2a1412; stroke: #ff4a2b }
