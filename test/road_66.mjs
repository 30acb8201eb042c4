// The trip and the links that several of the scripts use.

// Photographing the first six exits gives 40 stars, to Prudence's 45.
export const sixPhotos = Array(6).fill(["Take the exit", "Take the photo"]).flat();

// Ann has 50 stars. Bo and Cy took those six photos.
export const fromAnn = "/?road=66&c=dbqsvkmfdstbpmkhgcjtjt";
export const fromBo = "/?road=66&c=fjpkbddcfjpkbsstgdjv";
export const fromCy = "/?road=66&c=sqjmmjfcsqjmmnrtgfkn";

export async function sendChallenge(tab, name) {
  await tab.choose("Challenge a friend");
  await tab.waitFor("Copy the link");
  await tab.type(name);
  await tab.choose("Copy the link");
}
