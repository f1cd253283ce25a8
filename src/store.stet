// Keeps numbered parts, each of which is some bytes.

pub type Store { parts: List<List<u8>> = [] }

pub fn Store.in_memory() -> Store { Store {} }

pub fn Store.add(edit self, take part: List<u8>) { @parts.push(part) }

pub fn Store.read(self, number: Size) -> List<u8> { copy @parts[number] }
