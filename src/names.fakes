// Lets a test go through a table of phrases, so that it notices one that's added later.
pub fn spellings<T: Plain>(names: Names<T>) -> List<Text> { names.meanings.keys() }
