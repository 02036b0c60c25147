// Checks that values and refusals cross between C and the library intact.
#include <stdio.h>
#include <stdlib.h>

#include "saw.h"

#define EXPECT(condition) expect(condition, #condition, __LINE__)

enum { PINE = 1 };

static void expect(bool is_true, const char *condition, int line) {
  if (is_true) return;
  fprintf(stderr, "api_test.c:%d: expected %s\n", line, condition);
  exit(1);
}

static saw_Yard yard_with_board(int64_t length) {
  saw_YardOrProblem made =
      saw_Yard_new(&(saw_Settings){.kerf = 3, .min_offcut = 300, .max_overtakes = 2});
  EXPECT(made.kind == saw_YardOrProblem_ok);
  EXPECT(saw_Yard_add_board(&made.ok, PINE, length).kind == saw_LabelOrProblem_ok);
  return made.ok;
}

static saw_IntOrProblem order(saw_Yard *yard, int64_t length, int64_t count) {
  saw_Line line = {.material = PINE, .length = length, .count = count};
  return saw_Yard_place_order(yard, (saw_LineSlice){&line, 1});
}

static void test_bad_numbers_are_refused_without_a_crash(void) {
  saw_YardOrProblem unset = saw_Yard_new(&(saw_Settings){0});
  EXPECT(unset.kind == saw_YardOrProblem_failed && unset.failed == saw_Problem_bad_settings);

  saw_Yard yard = yard_with_board(2400);
  saw_IntOrProblem negative = order(&yard, INT64_MIN, 1);
  EXPECT(negative.kind == saw_IntOrProblem_failed && negative.failed == saw_Problem_bad_length);
  saw_IntOrProblem empty = saw_Yard_place_order(&yard, (saw_LineSlice){NULL, 0});
  EXPECT(empty.kind == saw_IntOrProblem_failed && empty.failed == saw_Problem_empty_order);
  saw_LabelOrProblem blank = saw_Yard_label(&yard, &(saw_Tag){0});
  EXPECT(blank.kind == saw_LabelOrProblem_failed && blank.failed == saw_Problem_unknown_tag);

  saw_LabelList rack = saw_Yard_rack(&yard);
  EXPECT(rack.size == 1 && rack.data[0].length == 2400);
  saw_drop_LabelList(&rack);
  saw_drop_Yard(&yard);
}

static saw_Call next_call(saw_Yard *yard) {
  saw_Next next = saw_Yard_next(yard);
  EXPECT(next.kind == saw_Next_call);
  return next.call;
}

static saw_Outcome finish(saw_Yard *yard, saw_Call call) {
  saw_OutcomeOrProblem outcome = saw_Yard_finish(yard, call.number);
  EXPECT(outcome.kind == saw_OutcomeOrProblem_ok);
  return outcome.ok;
}

static void test_a_split_revises_the_call(void) {
  saw_Yard yard = yard_with_board(2400);
  EXPECT(order(&yard, 1200, 1).ok == 1);
  saw_Call first = next_call(&yard);
  EXPECT(first.action.kind == saw_Action_cut && first.action.cut.length == 1200);
  EXPECT(saw_Yard_report_flaw(&yard, &first.wood.tag, 100, 250).kind == saw_LabelOrProblem_ok);

  saw_Call trim = next_call(&yard);
  EXPECT(trim.action.kind == saw_Action_trim && trim.action.trim.mark == 250);
  EXPECT(finish(&yard, trim).front.value.place.kind == saw_Place_scrap);
  saw_Outcome last = finish(&yard, next_call(&yard));
  EXPECT(last.completes_order && last.front.value.place.customer.order == 1);
  EXPECT(saw_Yard_next(&yard).kind == saw_Next_idle);

  saw_Ledger ledger = saw_Yard_ledger(&yard, 1).ok;
  EXPECT(ledger.original == 2400 && ledger.pieces == 1200 && ledger.blade_loss == 6);
  EXPECT(ledger.scrap == 247 && ledger.remainder == 947);
  saw_drop_Yard(&yard);
}

static void test_a_yard_survives_a_restart(void) {
  saw_Yard yard = yard_with_board(2400);
  saw_U8List saved = saw_Yard_save(&yard);
  saw_drop_Yard(&yard);

  saw_YardOrProblem torn = saw_Yard_restore((saw_Bytes){saved.data, saved.size - 1});
  EXPECT(torn.kind == saw_YardOrProblem_failed && torn.failed == saw_Problem_bad_save);
  saw_YardOrProblem restored = saw_Yard_restore((saw_Bytes){saved.data, saved.size});
  saw_drop_U8List(&saved);
  EXPECT(restored.kind == saw_YardOrProblem_ok);
  EXPECT(saw_Yard_ledger(&restored.ok, 1).ok.remainder == 2400);
  saw_drop_Yard(&restored.ok);
}

static void test_changed_settings_survive_a_refusal_and_a_restart(void) {
  saw_Yard yard = yard_with_board(2400);
  saw_Settings wanted = {.kerf = 5, .min_offcut = 400, .max_overtakes = 1};
  EXPECT(saw_Yard_change_settings(&yard, &wanted).kind == saw_NothingOrProblem_ok);
  saw_Settings bad = {.kerf = 2, .min_offcut = 200, .max_overtakes = INT64_MIN};
  saw_NothingOrProblem refused = saw_Yard_change_settings(&yard, &bad);
  EXPECT(refused.kind == saw_NothingOrProblem_failed && refused.failed == saw_Problem_bad_settings);

  saw_U8List saved = saw_Yard_save(&yard);
  saw_drop_Yard(&yard);
  saw_YardOrProblem restored = saw_Yard_restore((saw_Bytes){saved.data, saved.size});
  saw_drop_U8List(&saved);
  EXPECT(restored.kind == saw_YardOrProblem_ok);
  saw_Settings now = saw_Yard_settings(&restored.ok);
  EXPECT(now.kerf == 5 && now.min_offcut == 400 && now.max_overtakes == 1);
  saw_drop_Yard(&restored.ok);
}

int main(void) {
  test_changed_settings_survive_a_refusal_and_a_restart();
  test_a_yard_survives_a_restart();
  test_a_split_revises_the_call();
  test_bad_numbers_are_refused_without_a_crash();
}
