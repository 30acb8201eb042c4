// The trip and the links that several of the scripts use.
import { crc32 } from "node:zlib";

// The buttons that photograph this many exits in a row. The first six give 40 stars, to
// Prudence's 45.
export const photos = (count) => Array(count).fill(["Take the exit", "Take the photo"]).flat();

// Ann has 50 stars. Bo and Cy took those six photos.
export const fromAnn = "/?road=66&c=dbqsvkmfdstbpmkhgcjtjt";
export const fromBo = "/?road=66&c=fjpkbddcfjpkbsstgdjv";
export const fromCy = "/?road=66&c=sqjmmjfcsqjmmnrtgfkn";

export async function sendChallenge(tab, name) {
  await tab.choose("Challenge a friend");
  await tab.waitFor("Copy the link");
  await tab.type(name);
  await tab.choose("Copy the link");
}

// These are trips as a link has them, with two bits for each exit.
export const [annsTrip, bosTrip] = [0x0d5d5ff6, 0xfff];

// This is written apart from the page's own code for links, so that it checks that code.
export function linkFrom(name, trip = annsTrip) {
  const bytes = Buffer.alloc(8);
  const checksum = crc32(`66 ${trip} ${name}`);
  bytes.writeUInt32BE(checksum);
  bytes.writeInt32BE(trip ^ checksum, 4);
  const hex = Buffer.concat([bytes, Buffer.from(name)]).toString("hex");
  return `/?road=66&c=${hex.replace(/./g, (digit) => "bcdfghjkmnpqrstv"[parseInt(digit, 16)])}`;
}
