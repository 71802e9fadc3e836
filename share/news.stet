// What people hear of a move. Changing it clears the marks, and the form warns of that first.
pub data News { new_boss: Int, new_title: Text }

// A title is announced without the spaces around it.
pub fn News.new(new_boss: Int, new_title: Str) -> News {
  News { new_boss, new_title: new_title.trim() }
}
