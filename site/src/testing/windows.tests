// The sizes of window that the page's tests try. site/style.css lists the layouts.

// Each of these has room for the clues and both choices, without scrolling.
pub const roomy_windows: List<(Int, Int)> = [
  (340, 640), (390, 800), (600, 700), (844, 390), (920, 640), (1280, 720),
]

// These add a small phone both ways up, where the drive may scroll, and a taller window.
pub const all_windows = roomy_windows + [(320, 480), (568, 320), (1280, 800)]

// These are the narrowest windows for each layout in the style sheets, and some common phones.
pub const tight_widths = [320, 340, 360, 375, 390, 561, 600, 801, 901, 1151]
