// Finds how far each pixel of a left image is shifted in a right image, by semi-global matching.
