/* A Zoomable shrinks to its picture, so the picture takes its width from this frame. */
.frame { container-type: inline-size; padding: 0; overflow: hidden }
.paper { width: 100cqw; padding: 2rem 1.5rem 3.5rem }
