// The trip and the links that several of the scripts use.

// Photographing the first six exits gives 40 stars, to Prudence's 45.
export const sixPhotos = Array(6).fill(["Take the exit", "Take the photo"]).flat();

// Ann has 50 stars.
export const fromAnn = "/?road=66&c=dbqsvkmfdstbpmkhgcjtjt";
