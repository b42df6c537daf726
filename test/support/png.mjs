// Reads the one kind of PNG that Chromium's screenshots are: 8 bits a channel, and not interlaced.
import assert from "node:assert/strict";
import { readFileSync } from "node:fs";
import { inflateSync } from "node:zlib";

// Returns a function from x and y to that pixel's [red, green, blue].
export function readPng(path) {
  const file = readFileSync(path);
  const [width, height] = [file.readUInt32BE(16), file.readUInt32BE(20)];
  const channels = { 2: 3, 6: 4 }[file[25]];
  assert(file[24] === 8 && channels && file[28] === 0, `${path} is another kind of PNG`);

  const chunks = [];
  for (let at = 8; at < file.length; at += file.readUInt32BE(at) + 12) {
    if (file.toString("latin1", at + 4, at + 8) !== "IDAT") continue;
    chunks.push(file.subarray(at + 8, at + 8 + file.readUInt32BE(at)));
  }

  const packed = inflateSync(Buffer.concat(chunks));
  const stride = 1 + width * channels;
  const rows = [];
  for (let y = 0; y < height; y++) {
    const row = packed.subarray(y * stride + 1, (y + 1) * stride);
    const above = rows[y - 1] ?? [];
    const predict = predictors[packed[y * stride]];
    for (let at = 0; at < row.length; at++) {
      row[at] += predict(row[at - channels] ?? 0, above[at] ?? 0, above[at - channels] ?? 0);
    }
    rows.push(row);
  }

  return (x, y) => rows[y].subarray(x * channels, x * channels + 3);
}

// Each row names one of these, and holds how far each byte is from what it predicts.
const predictors = [
  () => 0,
  (left) => left,
  (_, up) => up,
  (left, up) => (left + up) >> 1,
  (left, up, corner) => {
    const error = (byte) => Math.abs(left + up - corner - byte);
    return [left, up, corner].reduce((best, byte) => (error(byte) < error(best) ? byte : best));
  },
];
