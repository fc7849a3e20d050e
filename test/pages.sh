#!/bin/sh
# A seed's pages are byte for byte those that a tutor already has.
set -eu

# Takes a width, a depth, a height, a seed and a count, and the digest of the pages as listed. Any
# other options come last.
expect_pages() {
  "$PROGRAM" set --width "$1" --depth "$2" --height "$3" --seed "$4" --count "$5" ${7-} > listed
  (cd set && cat $(cat ../listed)) | sha256sum | tee digest
  grep -q "^$6 " digest
}

expect_pages 4 3 4 7 12 adeb2f69a29dc52f79d82f80b18fffcb517e90c7c5df13521f747e6db38c4ebf
expect_pages 9 9 9 1 5 ce2d90c279170c4cc21b7dc42ca78a1360dd17c2a253332cd17a9cbdea36c148
expect_pages 2 2 2 1 5 7f8f68611a09b4eef08a537e39ce848e6ad419a2cd6d7e2221778cda913dd9bf
expect_pages 3 7 5 42 4 4ae4383ca66db6cff9703c709ab4243a253b1014d12698fefd1cbbf75d3f0cad
expect_pages 4 3 4 8 12 64d5a24d17f518fb9dc32c0137b45870c9570bb51f2f7b18a0669a2eb57ff8c1 \
  "--level hard"
expect_pages 6 5 7 1 9 9ce8276ab9c56f0bed95fc8d4eca0497abbb70e88ba7f4d45ac4a21d9fb2365b \
  "--level mixed --working"
expect_pages 4 3 4 11 12 8da7d5de9d8f3c261a96a6f8a1f18cf531eb4181da2b020241e0b49d51c64945 \
  --same-corner
expect_pages 4 4 2 4 3 6df6a178a5e2a193cb14a8e68499b2417dc0e665b0097e5e1b0e9bc5d5eb363d \
  "--level hard"
expect_pages 5 4 2 1 16 cbbf781276a895760f330042c6fe953d15e7927f478a8812bac7c6c7f60d7b10 \
  "--level mixed --same-corner --working"
