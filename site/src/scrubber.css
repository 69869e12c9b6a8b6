.scrubber { position: relative; cursor: grab; touch-action: pan-y pinch-zoom; user-select: none }
.held { cursor: grabbing }
