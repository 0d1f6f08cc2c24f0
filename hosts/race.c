// Runs the demo's service on real shared memory, while another process rewrites the request.
#include "service.h"
#include <stdio.h>
#include <stdlib.h>
#include <string.h>
#include <sys/mman.h>
#include <sys/wait.h>
#include <unistd.h>

// The request lies in the middle of the memory, and its header is as in demo/uploads.stet.
enum { memory_size = 1024, request_at = 256, request_size = 512 };
enum { name_offset_at = 4, name_size_at = 6, contents_offset_at = 8, contents_size_at = 12 };
enum { max_name_size = 16, wanted = 200000, time_limit_seconds = 50 };

static volatile struct { uint8_t bytes[memory_size]; int is_done; } *shared;

// What the current request has fetched.
static uint8_t seen[request_size], was_fetched[request_size];

static void check(int condition, const char *problem) {
  if (condition) return;
  fprintf(stderr, "%s\n", problem);
  shared->is_done = 1;
  exit(1);
}

int64_t service_Host_size(void) { return memory_size; }

// The reads are volatile, so that the C compiler can't repeat one.
void service_Host_fetch(int64_t at, service_MutableBytes into) {
  for (size_t i = 0; i < into.size; i++) {
    int64_t offset = at + (int64_t)i - request_at;
    check(0 <= offset && offset < request_size, "a byte outside the request was fetched");
    check(!was_fetched[offset], "a byte was fetched twice");
    was_fetched[offset] = 1;
    into.data[i] = seen[offset] = shared->bytes[request_at + offset];
  }
}

// Keeps changing the offsets, the sizes and the data. About half of the names are too long.
static void run_client(void) {
  volatile uint8_t *request = shared->bytes + request_at;
  while (!shared->is_done) {
    request[name_offset_at] = rand();
    request[name_size_at] = rand() % (2 * max_name_size);
    request[contents_offset_at] = rand();
    request[contents_size_at] = rand();
    request[contents_size_at + 1] = rand() % 2;
    request[16 + rand() % (request_size - 16)] = rand();
  }
}

// Works out the answer from the bytes as they were fetched. Returns whether it's an upload.
static int check_answer(service_UploadOrNone answer) {
  int name_size = seen[name_size_at], contents_at = seen[contents_offset_at];
  int contents_size = seen[contents_size_at] + 256 * seen[contents_size_at + 1];
  int is_valid = name_size <= max_name_size && contents_at + contents_size <= request_size;
  check(answer.is_some == is_valid, "a request was wrongly accepted or refused");
  if (!is_valid) return 0;

  uint32_t checksum = 0;
  for (int i = 0; i < contents_size; i++) checksum += seen[contents_at + i];
  service_Upload upload = answer.value;
  check(upload.size == contents_size && upload.checksum == checksum, "the contents are wrong");
  check(upload.name.size == (size_t)name_size, "the name's size is wrong");
  check(!name_size || !memcmp(upload.name.data, seen + seen[name_offset_at], name_size),
        "the name is wrong");
  return 1;
}

int main(void) {
  shared = mmap(NULL, sizeof *shared, PROT_READ | PROT_WRITE, MAP_SHARED | MAP_ANONYMOUS, -1, 0);
  if (shared == MAP_FAILED) return 1;

  pid_t client = fork();
  check(client >= 0, "the client couldn't be started");
  alarm(time_limit_seconds);
  if (client == 0) {
    run_client();
    return 0;
  }

  service_Service service;
  service_Service_new(&service);
  long accepted = 0, refused = 0;
  while (accepted < wanted || refused < wanted) {
    memset(was_fetched, 0, sizeof was_fetched);
    service_UploadOrNone answer = service_Service_receive(&service, request_at, request_size);
    if (check_answer(answer)) accepted++; else refused++;
    service_drop_UploadOrNone(&answer);
  }

  shared->is_done = 1;
  waitpid(client, NULL, 0);
  service_drop_Service(&service);
  printf("%ld requests were accepted and %ld refused, each by the bytes that it had fetched\n",
         accepted, refused);
}
