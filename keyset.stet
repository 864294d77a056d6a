// Keyset pagination: pages forward and backward through any ordered source, by remembering the key
// at each page's edge.

pub module

import bytes { Bytes }
import codec
import crc

part order, request, cursor, pager, scan, merge, due, token, terms, merge_terms, proofs/merging
