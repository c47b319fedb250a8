// The C side of background_stops.stet. It has to run in the program's own process, so it's trusted.
#include "stet.h"
#include <signal.h>
#include <unistd.h>

static const int stops[2] = {SIGTTIN, SIGTTOU};
static struct sigaction before[2];
static volatile sig_atomic_t caught;

// If this process's own write raised the signal, that write is tried again, and would raise it
// forever. So it's only caught once.
static void raise_ctrl_z(int number) {
  caught = number;
  sigaction(number, &(struct sigaction){.sa_handler = SIG_IGN}, NULL);
  kill(getpid(), SIGTSTP);
}

static void background_stops_redirect(void) {
  caught = 0;
  struct sigaction redirected = {.sa_handler = raise_ctrl_z, .sa_flags = SA_RESTART};
  for (int at = 0; at < 2; at++) {
    sigaction(stops[at], NULL, &before[at]);
    if (before[at].sa_handler == SIG_DFL) sigaction(stops[at], &redirected, NULL);
  }
}

static IntOrNone background_stops_restore(void) {
  for (int at = 0; at < 2; at++) sigaction(stops[at], &before[at], NULL);
  return (IntOrNone){.is_some = caught != 0, .value = caught};
}
