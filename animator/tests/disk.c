// Preloaded into the animator by disk.rs, to watch and interrupt the calls that change the disk.
//
// Each call is added to the file $DISK_LOG. Before call number $DISK_AT, counted from 0, the shell
// runs $DISK_DO. If that fails, so does the call, with the shell's exit code as its errno.

#define _GNU_SOURCE
#include <dlfcn.h>
#include <errno.h>
#include <limits.h>
#include <stdio.h>
#include <stdlib.h>
#include <sys/stat.h>
#include <sys/wait.h>
#include <unistd.h>

#define REAL(name) ((__typeof__(&name))dlsym(RTLD_NEXT, #name))

static int may_go_on(const char *call, const char *path, const char *target) {
    static int calls;
    const char *at = getenv("DISK_AT");
    if (at && atoi(at) == calls++) {
        unsetenv("DISK_AT");
        int status = system(getenv("DISK_DO"));
        if (status != 0) {
            errno = WEXITSTATUS(status);
            return 0;
        }
    }
    FILE *log = fopen(getenv("DISK_LOG"), "a");
    fprintf(log, "%s\t%s\t%s\n", call, path, target);
    fclose(log);
    return 1;
}

static int may_go_on_with(const char *call, int file) {
    if (file <= STDERR_FILENO) return 1;
    char link[32], path[PATH_MAX] = {0};
    snprintf(link, sizeof link, "/proc/self/fd/%d", file);
    if (readlink(link, path, sizeof path - 1) < 0) abort();
    return may_go_on(call, path, "");
}

int mkdir(const char *path, mode_t mode) {
    return may_go_on("mkdir", path, "") ? REAL(mkdir)(path, mode) : -1;
}

ssize_t write(int file, const void *bytes, size_t size) {
    return may_go_on_with("write", file) ? REAL(write)(file, bytes, size) : -1;
}

int fchmod(int file, mode_t mode) {
    return may_go_on_with("fchmod", file) ? REAL(fchmod)(file, mode) : -1;
}

int fsync(int file) { return may_go_on_with("fsync", file) ? REAL(fsync)(file) : -1; }

int rename(const char *from, const char *to) {
    return may_go_on("rename", from, to) ? REAL(rename)(from, to) : -1;
}

// Every animator has the same process id, as it can in containers that share a folder.
pid_t getpid(void) { return 1; }
