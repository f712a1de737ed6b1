// The three sizes of window, and where each part of the screen goes in them. Rows and columns count
// from 0.

// A full window has the street and the cards. A small one has room for words as well as four
// traces, and in a tiny one the traces come first.
pub table Layout | min_columns: Int | min_rows: Int {
  full           | 80               | 24
  small          | 40               | 16
  tiny           | 0                | 0
}

pub fn Layout.for_window(columns: Int, rows: Int) -> Layout {
  Layout.all.first_where(layout => columns >= layout.min_columns and rows >= layout.min_rows)
    else panic("a tiny window can be of any size")
}

// The game never grows past this size, so a larger window gives no advantage.
pub const full_columns = Layout.full.min_columns
pub const full_rows = Layout.full.min_rows

// A full window, from the top down.
pub const header_row = 0
pub const figure_columns: [Int; 3] = [32, 50, 67]  // the spectators, the resets and the score
pub const north_row = 1
pub const road_row = 6
pub const south_row = 8

// The line under the street. It's the traces' time axis during the show, and otherwise a card's
// top.
pub const divider_row = 13
pub const mended_column = 9  // on that line
pub const traces_row = 14
pub const card_text_row = 15
pub const storm_offer_row = 21
pub const message_row = 22
pub const keys_row = 23

// A small window. Its message may take two rows, and its keys three.
pub const notice_row = 0
pub const small_figures_row = 1
pub const small_figure_columns: [Int; 3] = [0, 15, 29]  // within the middle 40
pub const small_traces_row = 2
pub const small_title_row = 6
pub const small_message_row = 11
pub const small_keys_row = 13

// A tiny window has a small one's notice and traces, and just this row between them.
pub const tiny_keys_row = 1
