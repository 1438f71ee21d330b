// Adds an answer to a hash of those before it, so that two long runs can be compared.
pub fn hash_with(hash: u64, answer: Int) -> u64 {
  (hash.rotate_left(5) ^ u64.wrap(answer)) *% 0x9e37_79b9_7f4a_7c15
}
