// Lets a plan tell in constant time whether its steps were built for a bus's modules. Unlike a
// count of changes, that also works if it's given another Bus.

import sha256
import ./bus { Module }

// A hash of a bus's modules, and the sizes of its frames in words. The sizes are here so that steps
// stay inside the frames even if two buses' hashes were to collide.
pub data Fingerprint { hash: [u8; 32], input_words: Size, output_words: Size }

pub fn Fingerprint.new(modules: [Module], input_words: Size, output_words: Size) -> Fingerprint {
  claim result.hash == hash_of(modules)
  claim result.input_words == input_words and result.output_words == output_words

  var hash = sha256.Sha256.new()
  for position, module in modules {
    add_to_hash(edit hash, module, proof_only(encoding(modules[..position])))
  }

  Fingerprint { hash: hash.digest(), input_words, output_words }
}

fn add_to_hash(edit hash: sha256.Sha256, module: Module, so_far: ProofOnly<List<u8>>) {
  proved require hash.has_input(so_far), so_far.size < 1 << 59
  claim hash.has_input(so_far + module_bytes(module))

  hash.add(module.id.le_bytes())
  hash.add(u64(module.input_bits).le_bytes())
  hash.add(u64(module.output_bits).le_bytes())
}

// The claims are written in terms of these definitions, which are never compiled.

pub spec fn hash_of(modules: [Module]) -> [u8] {
  opaque
  sha256.sha256_of(encoding(modules))
}

spec fn encoding(modules: [Module]) -> [u8] {
  claim result.size == modules.size * 20

  last = modules.last() else return []
  encoding(modules[..modules.size - 1]) + module_bytes(last)
}

spec fn module_bytes(module: Module) -> [u8] {
  claim result.size == 20

  module.id.le_bytes() + u64(module.input_bits).le_bytes() + u64(module.output_bits).le_bytes()
}

// So two buses with different modules only share a fingerprint if SHA-256 has a collision.
pub proof fn different_modules_hash_different_bytes(a: [Module], b: [Module]) {
  claim a == b or encoding(a) != encoding(b)

  if a.size > 0 and encoding(a) == encoding(b) {
    last = a.size - 1
    prove encoding(a)[..last * 20] == encoding(a[..last])
    prove encoding(b)[..last * 20] == encoding(b[..last])
    prove encoding(a)[last * 20..] == module_bytes(a[last])
    prove encoding(b)[last * 20..] == module_bytes(b[last])
    different_modules_hash_different_bytes(a[..last], b[..last])
  }
}

// Two different lists of modules have the same SHA-256. Nobody has ever found such a pair.
pub spec fn is_hash_collision(a: [Module], b: [Module]) -> Bool {
  encoding(a) != encoding(b) and hash_of(a) == hash_of(b)
}
