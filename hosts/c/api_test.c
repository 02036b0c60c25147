// Checks that values and refusals cross between C and the library intact.
#include <stdio.h>
#include <stdlib.h>

#include "saw.h"

#define EXPECT(condition) expect(condition, #condition, __LINE__)

enum { PINE = 1 };

static void expect(bool is_true, const char *condition, int line) {
  if (is_true) return;
  fprintf(stderr, "api_test.c:%d: expected %s\n", line, condition);
  exit(1);
}

static saw_Yard yard_with_board(int64_t length) {
  saw_YardOrProblem made =
      saw_Yard_new(&(saw_Settings){.kerf = 3, .min_offcut = 300, .max_overtakes = 2});
  EXPECT(made.kind == saw_YardOrProblem_ok);
  EXPECT(saw_Yard_add_board(&made.ok, PINE, length).kind == saw_LabelOrProblem_ok);
  return made.ok;
}

static saw_IntOrProblem order(saw_Yard *yard, int64_t length, int64_t count) {
  saw_Line line = {.material = PINE, .length = length, .count = count};
  return saw_Yard_place_order(yard, (saw_LineSlice){&line, 1});
}

static void test_bad_numbers_are_refused_without_a_crash(void) {
  saw_YardOrProblem unset = saw_Yard_new(&(saw_Settings){0});
  EXPECT(unset.kind == saw_YardOrProblem_failed && unset.failed == saw_Problem_bad_settings);

  saw_Yard yard = yard_with_board(2400);
  saw_IntOrProblem negative = order(&yard, INT64_MIN, 1);
  EXPECT(negative.kind == saw_IntOrProblem_failed && negative.failed == saw_Problem_bad_length);
  saw_IntOrProblem empty = saw_Yard_place_order(&yard, (saw_LineSlice){NULL, 0});
  EXPECT(empty.kind == saw_IntOrProblem_failed && empty.failed == saw_Problem_empty_order);
  saw_LabelOrProblem blank = saw_Yard_label(&yard, &(saw_Tag){0});
  EXPECT(blank.kind == saw_LabelOrProblem_failed && blank.failed == saw_Problem_unknown_tag);

  saw_LabelList rack = saw_Yard_rack(&yard);
  EXPECT(rack.size == 1 && rack.data[0].length == 2400);
  saw_drop_LabelList(&rack);
  saw_drop_Yard(&yard);
}

int main(void) {
  test_bad_numbers_are_refused_without_a_crash();
}
