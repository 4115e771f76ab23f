// A program that's linked with this is refused random bytes, as an old kernel or a daemon's sandbox
// may refuse them. With ONLY_MEMORY, it's refused all but memory, and what it takes to print times.
#include <err.h>
#include <errno.h>
#include <linux/filter.h>
#include <linux/seccomp.h>
#include <stddef.h>
#include <sys/prctl.h>
#include <sys/syscall.h>

#define ALLOW BPF_STMT(BPF_RET | BPF_K, SECCOMP_RET_ALLOW)
#define REFUSE BPF_STMT(BPF_RET | BPF_K, SECCOMP_RET_ERRNO | ENOSYS)
#define IF_CALL_IS(name) BPF_JUMP(BPF_JMP | BPF_JEQ | BPF_K, SYS_##name, 0, 1)

__attribute__((constructor)) static void enter_sandbox(void) {
  struct sock_filter rules[] = {
      BPF_STMT(BPF_LD | BPF_W | BPF_ABS, offsetof(struct seccomp_data, nr)),
#ifdef ONLY_MEMORY
      IF_CALL_IS(brk), ALLOW,
      IF_CALL_IS(mmap), ALLOW,
      IF_CALL_IS(mremap), ALLOW,
      IF_CALL_IS(munmap), ALLOW,
      IF_CALL_IS(clock_gettime), ALLOW,
      IF_CALL_IS(write), ALLOW,
      IF_CALL_IS(writev), ALLOW,
      IF_CALL_IS(exit_group), ALLOW,
      REFUSE,
#else
      IF_CALL_IS(getrandom), REFUSE,
      ALLOW,
#endif
  };
  struct sock_fprog filter = {.len = sizeof rules / sizeof *rules, .filter = rules};
  if (prctl(PR_SET_NO_NEW_PRIVS, 1, 0, 0, 0) != 0 ||
      prctl(PR_SET_SECCOMP, SECCOMP_MODE_FILTER, &filter) != 0) {
    err(1, "can't enter the sandbox");
  }
}
