# An honest log grows. The witnesses are never all up to date, and one leaves for good.
witnesses ann bob cat dan eve

history main 1000

show main@200 to ann bob cat dan eve
at 10 leave eve
at 20 show main@700 to ann bob cat
at 40 show main to ann bob
