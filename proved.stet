// Has Stet prove the whole package together. The theorems are in proofs/, and this file can't be
// imported. It imports every public module, so that they're all checked against the claim in
// polynomial.stet that lists the ways to make a polynomial.
import ./integers
import ./laws
import ./modular
import ./polynomial
import ./rationals
import ./rings
import ./roots
import ./textbook
