// Processes for threads.sh. The argument says which. Each ends by itself within 100 seconds.
#include <netinet/in.h>
#include <pthread.h>
#include <signal.h>
#include <stdio.h>
#include <stdlib.h>
#include <string.h>
#include <sys/mman.h>
#include <unistd.h>

static void start(void *(*run)(void *)) {
  pthread_t thread;
  while (pthread_create(&thread, NULL, run, NULL) != 0) {}
}

// A pipe that only the first process keeps open for writing.
static int lifeline[2];

static void *exit_with_parent(void *unused) {
  char byte;
  close(lifeline[1]);
  _exit(read(lifeline[0], &byte, 1));
}

static void say_ready(void) {
  puts("ready");
  fflush(stdout);
}

static void *hand_over(void *unused) {
  pthread_detach(pthread_self());
  start(hand_over);
  return NULL;
}

// Has one child. Each thread starts the next and returns, and TERM ends just the main thread.
static void relay(void) {
  if (fork() == 0) exit_with_parent(NULL);

  sigset_t term;
  int received;
  sigemptyset(&term);
  sigaddset(&term, SIGTERM);
  sigprocmask(SIG_BLOCK, &term, NULL);
  start(hand_over);
  say_ready();
  sigwait(&term, &received);
  pthread_exit(NULL);
}

static void *idle(void *unused) {
  for (;;) pause();
}

// Has 40 workers of ten threads each. Once it has died, each is ended by its last thread.
static void master(void) {
  int started[2];
  char byte = 0;
  if (pipe(started) != 0) _exit(1);
  for (int worker = 0; worker < 40; worker++) {
    if (fork() == 0) {
      for (int thread = 0; thread < 8; thread++) start(idle);
      start(exit_with_parent);
      if (write(started[1], &byte, 1) != 1) _exit(1);
      idle(NULL);
    }

    if (read(started[0], &byte, 1) != 1) _exit(1);
  }

  say_ready();
  idle(NULL);
}

static int take_port(void) {
  struct sockaddr_in address = {AF_INET, htons(atoi(getenv("PORT"))), {htonl(INADDR_LOOPBACK)}};
  int listener = socket(AF_INET, SOCK_STREAM, 0);
  return bind(listener, (struct sockaddr *)&address, sizeof address) || listen(listener, 1);
}

// Has two threads and holds a port, which Linux only closes once it has freed 1 GB of memory.
static void server(void) {
  int flags = MAP_PRIVATE | MAP_ANONYMOUS | MAP_POPULATE;
  if (mmap(NULL, 1 << 30, PROT_WRITE, flags, -1, 0) == MAP_FAILED || take_port() != 0) _exit(1);
  start(idle);
  say_ready();
  idle(NULL);
}

int main(int count, char **arguments) {
  alarm(100);
  if (pipe(lifeline) != 0) return 1;
  if (strcmp(arguments[1], "relay") == 0) relay();
  if (strcmp(arguments[1], "master") == 0) master();
  if (strcmp(arguments[1], "server") == 0) server();
  if (strcmp(arguments[1], "take-port") == 0) return take_port();
  return 2;
}
