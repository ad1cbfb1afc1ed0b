// The saved board, and what follows from it.
import storage
import ./sample { sample_board }

live saved = storage.slot("board", sample_board())

pub live board = @saved.value
pub live cards = @board.cards()
