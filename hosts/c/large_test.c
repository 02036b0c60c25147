// Works through a queue far longer than any counter's, with a large rack and frequent splits, and
// checks that the books balance. Arguments: the number of boards, and the number of orders.
#include <assert.h>
#include <stdio.h>
#include <stdlib.h>
#include <time.h>

#include "saw.h"

enum { MATERIALS = 10 };

// Returns the total length that was ordered.
static int64_t fill(saw_Yard *yard, int boards, int orders) {
  for (int i = 0; i < boards; i++) {
    int material = rand() % MATERIALS;
    saw_LabelOrProblem added = i % 10 == 0
                                   ? saw_Yard_add_offcut(yard, material, 300 + rand() % 2000)
                                   : saw_Yard_add_board(yard, material, 2400 + 600 * (rand() % 5));
    assert(added.kind == saw_LabelOrProblem_ok);
  }

  int64_t ordered = 0;
  for (int i = 0; i < orders; i++) {
    saw_Line lines[2];
    for (int j = 0; j < 2; j++) {
      lines[j].material = rand() % MATERIALS;
      lines[j].length = 200 + 10 * (rand() % 200);
      lines[j].count = 1 + rand() % 3;
      ordered += lines[j].length * lines[j].count;
    }
    saw_IntOrProblem placed = saw_Yard_place_order(yard, (saw_LineSlice){lines, 2});
    assert(placed.kind == saw_IntOrProblem_ok);
  }
  return ordered;
}

// Returns how many calls it took to serve everyone.
static int work(saw_Yard *yard) {
  int calls = 0;
  saw_Next next;
  for (; (next = saw_Yard_next(yard)).kind == saw_Next_call; calls++) {
    if (rand() % 10 == 0) {
      int64_t at = rand() % next.call.wood.length;
      saw_LabelOrProblem flawed = saw_Yard_report_flaw(yard, &next.call.wood.tag, at, at + 1);
      assert(flawed.kind == saw_LabelOrProblem_ok);
    } else {
      saw_OutcomeOrProblem finished = saw_Yard_finish(yard, next.call.number);
      assert(finished.kind == saw_OutcomeOrProblem_ok);
    }
  }
  assert(next.kind == saw_Next_idle);
  return calls;
}

static double ms_since(clock_t start) { return 1000.0 * (clock() - start) / CLOCKS_PER_SEC; }

int main(int argc, char **argv) {
  assert(argc == 3);
  int boards = atoi(argv[1]), orders = atoi(argv[2]);
  saw_YardOrProblem made =
      saw_Yard_new(&(saw_Settings){.kerf = 3, .min_offcut = 300, .max_overtakes = 6});
  assert(made.kind == saw_YardOrProblem_ok);
  int64_t ordered = fill(&made.ok, boards, orders);

  clock_t start = clock();
  int calls = work(&made.ok);
  printf("%d calls, %.2f ms each\n", calls, ms_since(start) / calls);

  start = clock();
  saw_U8List saved = saw_Yard_save(&made.ok);
  saw_drop_Yard(&made.ok);
  made = saw_Yard_restore((saw_Bytes){saved.data, saved.size});
  assert(made.kind == saw_YardOrProblem_ok);
  printf("%zu bytes saved and restored in %.0f ms\n", saved.size, ms_since(start));
  saw_drop_U8List(&saved);

  int64_t delivered = 0;
  for (int board = 1; board <= boards; board++) {
    saw_Ledger ledger = saw_Yard_ledger(&made.ok, board).ok;
    assert(ledger.pieces + ledger.blade_loss + ledger.scrap + ledger.remainder == ledger.original);
    delivered += ledger.pieces;
  }
  assert(delivered == ordered);
  saw_drop_Yard(&made.ok);
}
