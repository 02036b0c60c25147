// Asks what to buy in large yards, times the answer, and then buys it, and one board fewer.
// Argument: how many seconds an answer may take with 200 pieces owed.
#include <assert.h>
#include <stdio.h>
#include <stdlib.h>
#include <time.h>

#include "saw.h"

enum { PINE = 1, RACKED = 1000 };

static int between(int low, int high) { return low + rand() % (high - low + 1); }

static saw_Yard new_yard(void) {
  srand(1);
  return saw_Yard_new(&(saw_Settings){.kerf = 3, .min_offcut = 300, .max_overtakes = 3}).ok;
}

static void order(saw_Yard *yard, int64_t length) {
  saw_Line line = {.material = PINE, .length = length, .count = 1};
  saw_IntOrProblem placed = saw_Yard_place_order(yard, (saw_LineSlice){&line, 1});
  assert(placed.kind == saw_IntOrProblem_ok);
  assert(saw_Yard_set_agrees_to_wait(yard, placed.ok, true).kind == saw_NothingOrProblem_ok);
}

static void order_many(saw_Yard *yard, int pieces, int shortest, int longest) {
  for (int i = 0; i < pieces; i++) order(yard, between(shortest, longest));
}

// Half of the wood is offcuts, and one length in five has a crack.
static void fill_rack(saw_Yard *yard, int shortest, int longest) {
  for (int i = 0; i < RACKED; i++) {
    int length = between(shortest, longest);
    saw_Label wood = (i % 2 ? saw_Yard_add_board : saw_Yard_add_offcut)(yard, PINE, length).ok;
    int at = rand() % length;
    if (i % 5 == 0) saw_Yard_report_flaw(yard, &wood.tag, at, at + 1);
  }
}

static void work(saw_Yard *yard) {
  for (saw_Next next; (next = saw_Yard_next(yard)).kind == saw_Next_call;) {
    assert(saw_Yard_finish(yard, next.call.number).kind == saw_OutcomeOrProblem_ok);
  }
}

// No finished call has set the stop to a length that's owed, so a restored copy makes the same
// calls. `begun` is a call to finish first if it's open, or 0.
static bool is_filled_after(const saw_Yard *yard, int64_t length, int64_t count, int64_t begun) {
  saw_U8List saved = saw_Yard_save(yard);
  saw_Yard copy = saw_Yard_restore((saw_Bytes){saved.data, saved.size}).ok;
  saw_drop_U8List(&saved);
  for (int64_t i = 0; i < count; i++) saw_Yard_add_board(&copy, PINE, length);
  saw_Yard_finish(&copy, begun);
  work(&copy);

  saw_WantList left = saw_Yard_back_orders(&copy);
  bool is_empty = left.size == 0;
  saw_drop_WantList(&left);
  saw_drop_Yard(&copy);
  return is_empty;
}

// If there's a call on the screen, it's the first.
static bool is_filled(const saw_Yard *yard, int64_t length, int64_t count) {
  return is_filled_after(yard, length, count, 0) && is_filled_after(yard, length, count, 1);
}

// Frees the yard, and returns the answer, or -1 if the board is too short.
static int64_t ask(const char *name, saw_Yard yard, int64_t length, double most_seconds) {
  clock_t start = clock();
  saw_IntOrProblem answer = saw_Yard_boards_to_buy(&yard, PINE, length);
  double seconds = (double)(clock() - start) / CLOCKS_PER_SEC;
  int64_t count = answer.kind == saw_IntOrProblem_ok ? answer.ok : -1;
  printf("%s: %d in %.2f s\n", name, (int)count, seconds);
  assert(seconds < most_seconds);

  if (count < 0) {
    assert(answer.failed == saw_Problem_board_too_short && !is_filled(&yard, length, 200));
  } else {
    assert(is_filled(&yard, length, count));
    assert(count == 0 || !is_filled(&yard, length, count - 1));
  }
  saw_drop_Yard(&yard);
  return count;
}

int main(int argc, char **argv) {
  assert(argc == 2);
  double limit = atof(argv[1]);

  saw_Yard yard = new_yard();
  fill_rack(&yard, 1000, 4800);
  order_many(&yard, 200, 200, 2400);
  assert(ask("an ample rack", yard, 2400, limit) == 0);

  yard = new_yard();
  fill_rack(&yard, 300, 1800);
  order_many(&yard, 200, 400, 3000);
  assert(ask("a rack of short wood", yard, 4800, limit) > 0);

  // The delivery revises the call on the screen, so each count is rehearsed in several ways.
  yard = new_yard();
  saw_Yard_change_settings(&yard, &(saw_Settings){.kerf = 3, .min_offcut = 300});
  fill_rack(&yard, 300, 1800);
  order(&yard, 4000);
  order_many(&yard, 199, 400, 3000);
  assert(saw_Yard_next(&yard).kind == saw_Next_call);
  assert(ask("a call that's revised", yard, 4800, limit) > 0);

  // The boards are too short for the last piece, so the saw has to keep the long offcut for it.
  yard = new_yard();
  fill_rack(&yard, 300, 1200);
  saw_Yard_add_offcut(&yard, PINE, 6000);
  order_many(&yard, 199, 400, 2000);
  order(&yard, 6000);
  assert(ask("a rack with one long offcut", yard, 2400, limit) > 0);

  // The call on the screen takes the only long offcut, whatever is bought.
  yard = new_yard();
  fill_rack(&yard, 300, 1200);
  saw_Yard_add_offcut(&yard, PINE, 6000);
  order(&yard, 2000);
  assert(saw_Yard_next(&yard).kind == saw_Next_call);
  order_many(&yard, 198, 400, 2000);
  order(&yard, 6000);
  assert(ask("a rack that's enough only on paper", yard, 2400, limit) == -1);

  yard = new_yard();
  for (int i = 0; i < 3000; i++) {
    saw_Yard_add_board(&yard, PINE, 5000);
    order(&yard, 4900);
    work(&yard);
  }
  fill_rack(&yard, 300, 1800);
  order_many(&yard, 200, 400, 3000);
  assert(ask("a long history", yard, 4800, limit) > 0);

  yard = new_yard();
  fill_rack(&yard, 300, 1800);
  order_many(&yard, 2000, 400, 3000);
  assert(ask("the most pieces", yard, 4800, 60 * limit) > 0);
}
