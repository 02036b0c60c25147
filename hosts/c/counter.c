// A small counter program. It reads one command per line, and its screen and label printer are both
// standard output. Lengths are in millimeters.
#include <errno.h>
#include <inttypes.h>
#include <stdio.h>
#include <stdlib.h>
#include <string.h>

#include "saw.h"

static const saw_Settings first_settings = {.kerf = 3, .min_offcut = 300, .max_overtakes = 3};

static const char usage[] =
    "  board MATERIAL LENGTH            offcut MATERIAL LENGTH\n"
    "  order MATERIAL LENGTH COUNT ...  cancel ORDER\n"
    "  done CALL                        flaw BOARD PART START END\n"
    "  rack                             ledger BOARD\n"
    "  agree ORDER                      withdraw ORDER\n"
    "  show ORDER                       backorders\n"
    "  buy MATERIAL LENGTH              boards MATERIAL LENGTH COUNT\n"
    "  settings                         settings BLADE OFFCUT LIMIT\n";

static const char blanks[] = " \t\r\n";

typedef struct {
  const char *verb;
  int64_t *numbers;
  size_t count;
} Command;

static void *allocate(size_t count, size_t size) {
  void *memory = calloc(count, size);
  if (memory) return memory;
  perror("counter");
  exit(1);
}

static void show_problem(saw_Problem problem) {
  saw_Str message = saw_Problem_message(problem);
  printf("Refused: %.*s\n", (int)message.size, message.data);
}

static void show_wood(saw_Label wood) {
  printf("board %" PRId64 " part %" PRId64 " (%" PRId64 " mm of material %" PRId64 ")",
         wood.tag.board, wood.tag.part, wood.length, wood.material);
}

static void print_label(saw_Label label) {
  printf("  Label: ");
  show_wood(label);
  switch (label.place.kind) {
    case saw_Place_rack: puts(" to the rack"); break;
    case saw_Place_scrap: puts(" to scrap"); break;
    case saw_Place_customer: printf(" to order %" PRId64 "\n", label.place.customer.order); break;
  }
}

static void print_label_or_problem(saw_LabelOrProblem result) {
  if (result.kind == saw_LabelOrProblem_ok) print_label(result.ok);
  else show_problem(result.failed);
}

static void show_call(saw_Call call) {
  printf("Call %" PRId64 ": ", call.number);
  switch (call.action.kind) {
    case saw_Action_cut:
      printf("%s %" PRId64 " and cut ", call.moves_stop ? "set the stop to" : "keep the stop at",
             call.action.cut.length);
      break;
    case saw_Action_trim:
      printf("trim the first %" PRId64 " mm, blade included, off ", call.action.trim.mark);
      break;
    case saw_Action_hand_over: printf("hand over "); break;
    case saw_Action_discard: printf("throw out "); break;
  }
  show_wood(call.wood);
  putchar('\n');
}

static void show_next(saw_Next next) {
  switch (next.kind) {
    case saw_Next_call: show_call(next.call); break;
    case saw_Next_needs_wood:
      printf("Waiting: order %" PRId64 " needs %" PRId64 " mm of material %" PRId64 "\n",
             next.needs_wood.line.order, next.needs_wood.length, next.needs_wood.material);
      break;
    case saw_Next_idle: break;
  }
}

static void place_order(saw_Yard *yard, const int64_t *numbers, size_t line_count) {
  saw_Line *lines = allocate(line_count, sizeof *lines);
  for (size_t i = 0; i < line_count; i++, numbers += 3) {
    lines[i] = (saw_Line){.material = numbers[0], .length = numbers[1], .count = numbers[2]};
  }
  saw_IntOrProblem order = saw_Yard_place_order(yard, (saw_LineSlice){lines, line_count});
  free(lines);
  if (order.kind == saw_IntOrProblem_ok) printf("  Order %" PRId64 " is placed\n", order.ok);
  else show_problem(order.failed);
}

static void cancel_order(saw_Yard *yard, int64_t order) {
  saw_NothingOrProblem result = saw_Yard_cancel_order(yard, order);
  if (result.kind == saw_NothingOrProblem_ok) printf("  Order %" PRId64 " is canceled\n", order);
  else show_problem(result.failed);
}

static void set_agrees_to_wait(saw_Yard *yard, int64_t order, bool agrees) {
  saw_NothingOrProblem result = saw_Yard_set_agrees_to_wait(yard, order, agrees);
  if (result.kind == saw_NothingOrProblem_failed) show_problem(result.failed);
  else printf("  Order %" PRId64 " %s wait for wood\n", order, agrees ? "will" : "won't");
}

static void show_owed(int64_t count, int64_t length, int64_t material) {
  printf("%" PRId64 " x %" PRId64 " mm of material %" PRId64 "\n", count, length, material);
}

static void show_order(const saw_Yard *yard, int64_t number) {
  saw_OrderOrProblem result = saw_Yard_order(yard, number);
  if (result.kind == saw_OrderOrProblem_failed) {
    show_problem(result.failed);
    return;
  }
  saw_Order *order = &result.ok;
  printf("  Order %" PRId64 "%s %s wait for wood, and has a count of %" PRId64 "\n", number,
         order->is_canceled ? " (canceled)" : "", order->agrees_to_wait ? "will" : "won't",
         order->times_overtaken);
  for (size_t i = 0; i < order->lines.size; i++) {
    saw_OwedLine line = order->lines.data[i];
    printf("  Not cut: ");
    show_owed(line.owed, line.length, line.material);
  }
  saw_drop_Order(order);
}

static void show_back_orders(const saw_Yard *yard) {
  saw_WantList wants = saw_Yard_back_orders(yard);
  if (wants.size == 0) puts("  Nothing is on back order");
  for (size_t i = 0; i < wants.size; i++) {
    saw_Want want = wants.data[i];
    printf("  On back order for order %" PRId64 ": ", want.line.order);
    show_owed(want.count, want.length, want.material);
  }
  saw_drop_WantList(&wants);
}

static void show_what_to_buy(const saw_Yard *yard, int64_t material, int64_t length) {
  saw_IntOrProblem boards = saw_Yard_boards_to_buy(yard, material, length);
  if (boards.kind == saw_IntOrProblem_failed) {
    show_problem(boards.failed);
    return;
  }
  printf("  Buy ");
  show_owed(boards.ok, length, material);
  puts("  That's if every customer agrees to wait, any boards come in with one boards command,\n"
       "  and from then on only finished calls are reported");
}

// A delivery is one command, since what to buy assumes that no call is asked for partway through.
static void add_boards(saw_Yard *yard, int64_t material, int64_t length, int64_t count) {
  for (int64_t i = 0; i < count; i++) {
    saw_LabelOrProblem result = saw_Yard_add_board(yard, material, length);
    print_label_or_problem(result);
    if (result.kind == saw_LabelOrProblem_failed) return;
  }
}

static void finish(saw_Yard *yard, int64_t call) {
  saw_OutcomeOrProblem result = saw_Yard_finish(yard, call);
  if (result.kind == saw_OutcomeOrProblem_failed) {
    show_problem(result.failed);
    return;
  }
  saw_Outcome outcome = result.ok;
  if (outcome.front.is_some) print_label(outcome.front.value);
  if (outcome.rest.is_some) print_label(outcome.rest.value);
  if (outcome.completes_order) {
    printf("  Order %" PRId64 " is ready\n", outcome.front.value.place.customer.order);
  }
}

static void show_rack(const saw_Yard *yard) {
  saw_LabelList rack = saw_Yard_rack(yard);
  for (size_t i = 0; i < rack.size; i++) {
    printf("  On the rack: ");
    show_wood(rack.data[i]);
    putchar('\n');
  }
  saw_drop_LabelList(&rack);
}

static void show_ledger(const saw_Yard *yard, int64_t board) {
  saw_LedgerOrProblem result = saw_Yard_ledger(yard, board);
  if (result.kind == saw_LedgerOrProblem_failed) {
    show_problem(result.failed);
    return;
  }
  saw_Ledger ledger = result.ok;
  printf("  %" PRId64 " mm = %" PRId64 " pieces + %" PRId64 " blade + %" PRId64 " scrap + %" PRId64
         " remainder\n",
         ledger.original, ledger.pieces, ledger.blade_loss, ledger.scrap, ledger.remainder);
}

static void show_settings(const saw_Yard *yard) {
  saw_Settings settings = saw_Yard_settings(yard);
  printf("  Blade %" PRId64 " mm, shortest offcut %" PRId64 " mm, limit on overtaking %" PRId64
         "\n",
         settings.kerf, settings.min_offcut, settings.max_overtakes);
}

static void change_settings(saw_Yard *yard, saw_Settings settings) {
  saw_NothingOrProblem result = saw_Yard_change_settings(yard, &settings);
  if (result.kind == saw_NothingOrProblem_ok) show_settings(yard);
  else show_problem(result.failed);
}

static bool is(Command command, const char *verb, size_t count) {
  return strcmp(command.verb, verb) == 0 && command.count == count;
}

// Returns false if there's no such command.
static bool run(saw_Yard *yard, Command command) {
  const int64_t *n = command.numbers;
  size_t line_count = command.count / 3;
  if (is(command, "board", 2)) print_label_or_problem(saw_Yard_add_board(yard, n[0], n[1]));
  else if (is(command, "offcut", 2)) print_label_or_problem(saw_Yard_add_offcut(yard, n[0], n[1]));
  else if (line_count > 0 && is(command, "order", 3 * line_count)) place_order(yard, n, line_count);
  else if (is(command, "cancel", 1)) cancel_order(yard, n[0]);
  else if (is(command, "agree", 1)) set_agrees_to_wait(yard, n[0], true);
  else if (is(command, "withdraw", 1)) set_agrees_to_wait(yard, n[0], false);
  else if (is(command, "show", 1)) show_order(yard, n[0]);
  else if (is(command, "backorders", 0)) show_back_orders(yard);
  else if (is(command, "buy", 2)) show_what_to_buy(yard, n[0], n[1]);
  else if (is(command, "boards", 3) && n[2] >= 0) add_boards(yard, n[0], n[1], n[2]);
  else if (is(command, "done", 1)) finish(yard, n[0]);
  else if (is(command, "rack", 0)) show_rack(yard);
  else if (is(command, "ledger", 1)) show_ledger(yard, n[0]);
  else if (is(command, "settings", 0)) show_settings(yard);
  else if (is(command, "settings", 3)) {
    change_settings(yard, (saw_Settings){.kerf = n[0], .min_offcut = n[1], .max_overtakes = n[2]});
  } else if (is(command, "flaw", 4)) {
    saw_Tag tag = {.board = n[0], .part = n[1]};
    print_label_or_problem(saw_Yard_report_flaw(yard, &tag, n[2], n[3]));
  } else return false;
  return true;
}

// Reads the words that strtok has left. Returns false if one isn't a whole number.
static bool read_numbers(Command *command) {
  for (char *word; (word = strtok(NULL, blanks));) {
    char *end;
    errno = 0;
    command->numbers[command->count++] = strtoll(word, &end, 10);
    if (errno || *end) return false;
  }
  return true;
}

static void handle_line(saw_Yard *yard, char *line) {
  size_t most_words = strlen(line);
  Command command = {.verb = strtok(line, blanks)};
  if (!command.verb || command.verb[0] == '#') return;

  command.numbers = allocate(most_words, sizeof *command.numbers);
  if (read_numbers(&command) && run(yard, command)) show_next(saw_Yard_next(yard));
  else printf("The commands take whole numbers:\n%s", usage);
  free(command.numbers);
}

int main(void) {
  saw_YardOrProblem opened = saw_Yard_new(&first_settings);
  if (opened.kind == saw_YardOrProblem_failed) {
    show_problem(opened.failed);
    return 1;
  }

  char *line = NULL;
  size_t capacity = 0;
  while (getline(&line, &capacity, stdin) >= 0) {
    handle_line(&opened.ok, line);
    fflush(stdout);
  }
  free(line);
  saw_drop_Yard(&opened.ok);
  return ferror(stdin) || ferror(stdout);
}
