// The camera through which the page shows the map, and each way that it can be moved.
import shading { Vec2 }
import extra/gestures { Motion }
import ./camera { Camera }

pub var camera = Camera {}
pub live shown = @camera.shown()

pub fn resize(size: Vec2) { @camera.size = size }

pub fn zoom_by(scale: F64) { @camera.zoom_by(scale) }

pub fn follow(motion: Motion) { @camera.follow(motion) }

pub fn center_on(at: Vec2) { @camera.center_on(at) }
