// Something that's wrong with a formula or a hull file, whether it's found in reading or running.
pub data Mistake { line: Int, message: Text }
