// A small office program. It reads a survey such as village.txt from standard input, and prints the
// library's report. It exits with 0 if the survey is finished, 1 if a line or a field needs more
// work, and 2 if the input is wrong.

#include "survey.h"
#include <errno.h>
#include <inttypes.h>
#include <stdio.h>
#include <stdlib.h>
#include <string.h>

static size_t line_number;

static _Noreturn void refuse(const char *why) {
  fprintf(stderr, "line %zu: %s\n", line_number, why);
  exit(2);
}

// A list of our own has to keep a capacity of 0, so its room doubles at each power of two.
static void *make_room(void *data, size_t size, size_t item_size) {
  if (size & (size - 1)) return data;
  data = realloc(data, (size ? 2 * size : 1) * item_size);
  if (!data) refuse("out of memory");
  return data;
}

#define PUSH(list, item) \
  ((list).data = make_room((list).data, (list).size, sizeof *(list).data), \
   (list).data[(list).size++] = (item))

// ---- Reading ----

static const char blanks[] = " \t\r\n";

static bool has_more(char **rest) {
  *rest += strspn(*rest, blanks);
  return **rest != '\0';
}

static char *read_word(char **rest) {
  if (!has_more(rest)) refuse("a number is missing");
  char *word = *rest;
  *rest += strcspn(word, blanks);
  if (**rest) *(*rest)++ = '\0';
  return word;
}

static int64_t to_int(const char *word) {
  char *end;
  errno = 0;
  int64_t number = strtoll(word, &end, 10);
  if (errno || end == word || *end) refuse("a number is malformed or too large");
  return number;
}

static int64_t read_int(char **rest) { return to_int(read_word(rest)); }

static survey_Decimal4 read_amount(char **rest) {
  char *word = read_word(rest), *point = strchr(word, '.');
  size_t places = point ? strlen(point + 1) : 0;
  if (point && (places > 4 || strspn(point + 1, "0123456789") < places))
    refuse("an amount has at most four digits after its point");
  if (point) memmove(point, point + 1, places + 1);

  int64_t amount = to_int(word);
  for (; places < 4; places++)
    if (__builtin_mul_overflow(amount, 10, &amount)) refuse("an amount is too large");
  return amount;
}

// Reads all but the day.
static survey_Observation read_observation(char **rest) {
  survey_Observation seen = {.from = read_int(rest)};
  seen.to = read_int(rest);
  seen.bearing.degrees = read_int(rest);
  seen.bearing.minutes = read_int(rest);
  seen.bearing.seconds = read_int(rest);
  seen.distance_mm = read_int(rest);
  return seen;
}

// A second entry of some kinds would silently replace the first, where the library can't see it.
static void allow_once(bool *is_given, const char *why) {
  if (*is_given) refuse(why);
  *is_given = true;
}

static void read_entry(char *rest, survey_FieldBook *book, survey_Register *old) {
  static bool has_tolerance, has_tape_limit, has_step;

  rest[strcspn(rest, "#")] = '\0';
  if (!has_more(&rest)) return;

  const char *kind = read_word(&rest);
  if (!strcmp(kind, "tolerance")) {
    allow_once(&has_tolerance, "the tolerance is given twice");
    book->tolerance.base_mm = read_int(&rest);
    book->tolerance.ratio = read_int(&rest);
  } else if (!strcmp(kind, "tape")) {
    allow_once(&has_tape_limit, "the tape limit is given twice");
    book->tape_limit_ppm = read_int(&rest);
  } else if (!strcmp(kind, "step")) {
    allow_once(&has_step, "the step is given twice");
    book->step_mm = read_int(&rest);
  } else if (!strcmp(kind, "marker")) {
    survey_Corner marker = {.id = read_int(&rest)};
    marker.east_mm = read_int(&rest);
    marker.north_mm = read_int(&rest);
    PUSH(book->markers, marker);
  } else if (!strcmp(kind, "line")) {
    survey_Observation seen = read_observation(&rest);
    if (has_more(&rest)) seen.day = read_int(&rest);
    PUSH(book->observations, seen);
  } else if (!strcmp(kind, "check")) {
    survey_Observation reading = read_observation(&rest);
    reading.day = read_int(&rest);
    PUSH(book->check_readings, reading);
  } else if (!strcmp(kind, "field")) {
    survey_Boundary boundary = {.field = read_int(&rest)};
    while (has_more(&rest)) PUSH(boundary.corners, read_int(&rest));
    PUSH(book->boundaries, boundary);
  } else if (!strcmp(kind, "traverse")) {
    survey_NamedTraverse traverse = {.id = read_int(&rest)};
    while (has_more(&rest)) PUSH(traverse.corners, read_int(&rest));
    PUSH(book->traverses, traverse);
  } else if (!strcmp(kind, "unit")) {
    survey_Unit unit = {.id = read_int(&rest)};
    unit.count = read_int(&rest);
    unit.area_mm2 = read_int(&rest);
    PUSH(old->units, unit);
  } else if (!strcmp(kind, "record")) {
    survey_Record record = {.field = read_int(&rest)};
    while (has_more(&rest)) {
      survey_Part part = {.amount = read_amount(&rest)};
      part.unit = read_int(&rest);
      PUSH(record.parts, part);
    }
    PUSH(old->records, record);
  } else {
    refuse("expected tolerance, tape, step, marker, line, check, field, traverse, unit or record");
  }
  if (has_more(&rest)) refuse("there are too many numbers");
}

// ---- Printing ----

static const char *const day_statuses[] = {
    [survey_DayStatus_too_few_readings] = "too few readings",
    [survey_DayStatus_readings_too_short] = "readings too short",
    [survey_DayStatus_readings_disagree] = "readings disagree",
    [survey_DayStatus_tape_over_limit] = "tape over the limit",
    [survey_DayStatus_accepted] = "accepted",
};

static const char *const loop_kinds[] = {
    [survey_LoopKind_field] = "field",
    [survey_LoopKind_repeated_line] = "repeated line",
    [survey_LoopKind_between_markers] = "between markers",
    [survey_LoopKind_circuit] = "circuit",
    [survey_LoopKind_named_traverse] = "traverse",
};

static const char *const statuses[] = {
    [survey_FieldStatus_unmeasured_side] = "a side is unmeasured",
    [survey_FieldStatus_failed_loop] = "its loop failed",
    [survey_FieldStatus_side_sent_back] = "a side was sent back",
    [survey_FieldStatus_no_marker] = "it reaches no marker",
    [survey_FieldStatus_crosses_itself] = "it crosses itself",
    [survey_FieldStatus_inside_out] = "the step turns it inside out",
    [survey_FieldStatus_adjusted] = "adjusted",
};

static const char *const reasons[] = {
    [survey_Reason_failed_loop] = "sent back",
    [survey_Reason_unmeasured] = "unmeasured",
    [survey_Reason_unchecked] = "unchecked",
    [survey_Reason_held] = "held",
};

static void print_day(const survey_Day *day) {
  printf("  %" PRId64 ": %s, check readings %" PRId64, day->id, day_statuses[day->status],
         day->readings);
  if (day->fit.is_some) {
    const survey_DayFit *fit = &day->fit.value;
    printf(", turn %+" PRId64 "\", stretch %+" PRId64 " ppm, largest gap %" PRId64 " mm",
           fit->turn_seconds, fit->stretch_ppm, fit->largest_gap_mm);
  }
  putchar('\n');
}

static void print_loop(const survey_Loop *loop) {
  printf("  %s", loop_kinds[loop->kind.kind]);
  if (loop->kind.kind == survey_LoopKind_field) printf(" %" PRId64, loop->kind.field);
  if (loop->kind.kind == survey_LoopKind_named_traverse)
    printf(" %" PRId64, loop->kind.named_traverse);
  for (size_t i = 0; i < loop->corners.size; i++)
    printf("%s%" PRId64, i ? "-" : " (", loop->corners.data[i]);
  printf("): out by %" PRId64 " mm of %" PRId64 " allowed, %s\n", loop->error_mm, loop->allowed_mm,
         loop->is_accepted ? "accepted" : "FAILED");
}

static void print_corner(const survey_Corner *corner) {
  printf("  %" PRId64 ": E %" PRId64 " N %" PRId64 "\n", corner->id, corner->east_mm,
         corner->north_mm);
}

static void print_correction(const survey_Correction *fix, const survey_FieldBook *book) {
  const survey_Observation *seen = &book->observations.data[fix->observation];
  printf("  %" PRId64 "-%" PRId64 ": E %+" PRId64 " N %+" PRId64, seen->from, seen->to,
         fix->east_mm, fix->north_mm);
  printf(", distance %+" PRId64 ", bearing %+" PRId64 "\"\n", fix->distance_mm,
         fix->bearing_seconds);
}

// Rounds an area, which is never negative, to hundredths of a square meter. A half goes up.
static int64_t to_hundredths(int64_t mm2) { return mm2 / 10000 + (mm2 % 10000 >= 5000); }

static void print_hundredths(const char *before, int64_t hundredths) {
  printf("%s%" PRId64 ".%02" PRId64, before, hundredths / 100, hundredths % 100);
}

static void print_field(const survey_Field *field) {
  printf("  %" PRId64 ": %s", field->id, statuses[field->status]);
  int64_t area = field->area_mm2.is_some ? to_hundredths(field->area_mm2.value) : 0;
  int64_t recorded = field->recorded_mm2.is_some ? to_hundredths(field->recorded_mm2.value) : 0;
  if (field->area_mm2.is_some) print_hundredths(", area ", area);
  if (field->recorded_mm2.is_some) print_hundredths(", recorded ", recorded);

  // The library's own difference, once rounded, needn't agree with the two figures before it.
  if (field->difference_mm2.is_some)
    print_hundredths(area < recorded ? ", difference -" : ", difference +", llabs(area - recorded));
  putchar('\n');
}

static void print_remeasure(const survey_Remeasure *item) {
  printf("  %" PRId64 "-%" PRId64 ": %s (loops failed %" PRId64 ", accepted %" PRId64 ")\n",
         item->line.from, item->line.to, reasons[item->reason], item->failed_loops,
         item->accepted_loops);
}

static void print_untied(const survey_UntiedMarker *marker) {
  printf("  %" PRId64 ": %s\n", marker->id, marker->is_observed ? "observed" : "not observed");
}

static void print_report(const survey_Report *report, const survey_FieldBook *book) {
  if (report->days.size) puts("Days");
  for (size_t i = 0; i < report->days.size; i++) print_day(&report->days.data[i]);
  puts("Loops");
  for (size_t i = 0; i < report->loops.size; i++) print_loop(&report->loops.data[i]);
  puts("Corners (mm)");
  for (size_t i = 0; i < report->corners.size; i++) print_corner(&report->corners.data[i]);
  puts("Corrections (mm)");
  for (size_t i = 0; i < report->corrections.size; i++)
    print_correction(&report->corrections.data[i], book);
  puts("Fields (square meters)");
  for (size_t i = 0; i < report->fields.size; i++) print_field(&report->fields.data[i]);
  puts(report->remeasure.size ? "Measure again" : "Nothing to measure again");
  for (size_t i = 0; i < report->remeasure.size; i++) print_remeasure(&report->remeasure.data[i]);
  if (report->untied.size) puts("Untied markers");
  for (size_t i = 0; i < report->untied.size; i++) print_untied(&report->untied.data[i]);
}

static bool is_finished(const survey_Report *report) {
  for (size_t i = 0; i < report->fields.size; i++)
    if (report->fields.data[i].status != survey_FieldStatus_adjusted) return false;
  return report->remeasure.size == 0;
}

int main(void) {
  // These last until the program ends. The library only reads them.
  static survey_FieldBook book;
  static survey_Register old;

  char *line = NULL;
  size_t room = 0;
  ssize_t size;
  for (line_number = 1; (size = getline(&line, &room, stdin)) >= 0; line_number++) {
    if (memchr(line, '\0', size))
      refuse("there's a zero byte, so the file is damaged or isn't plain text");
    read_entry(line, &book, &old);
  }
  if (!feof(stdin)) refuse(strerror(errno));
  free(line);

  survey_ReportOrProblem result = survey_close(&book, &old);
  if (result.kind == survey_ReportOrProblem_failed) {
    survey_Text why = survey_explain(&result.failed);
    fprintf(stderr, "%.*s\n", (int)why.size, why.data);
    survey_drop_Text(&why);
    return 2;
  }

  print_report(&result.ok, &book);
  int status = is_finished(&result.ok) ? 0 : 1;
  survey_drop_Report(&result.ok);
  if (fflush(stdout) || ferror(stdout)) {
    perror("can't write the report");
    return 2;
  }
  return status;
}
