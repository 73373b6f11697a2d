// What's wrong with a piece of the release file, in words for its author.
pub data Mistake { message: Text }
