# Depth from two cameras
A library for C that matches aligned left and right grayscale images. SPEC.md describes it.
