lot,stage,result
BA-101,bale,
BA-102,bale,
BA-103,bale,
BA-104,bale,
BA-105,bale,
BA-106,bale,
BA-107,bale,
BA-108,bale,
BA-109,bale,
BA-110,bale,
BA-111,bale,
BA-112,bale,
BA-113,bale,
BA-114,bale,
BA-115,bale,
BA-116,bale,
BA-117,bale,
BA-118,bale,
BA-119,bale,
BA-120,bale,
BA-121,bale,
BA-122,bale,
BA-123,bale,
BA-124,bale,
BA-125,bale,
BA-126,bale,
BA-127,bale,
BA-128,bale,
BA-129,bale,
BA-130,bale,
BA-131,bale,
BA-132,bale,
BA-133,bale,
BA-134,bale,
BA-135,bale,
BA-136,bale,
BA-137,bale,
BA-138,bale,
BA-139,bale,
BA-140,bale,
BA-141,bale,
BA-142,bale,
BA-143,bale,
BA-144,bale,
BA-145,bale,
BA-146,bale,
BA-147,bale,
BA-148,bale,
BA-149,bale,
BA-150,bale,
BA-151,bale,
BA-152,bale,
BA-153,bale,
BA-154,bale,
BA-155,bale,
BA-156,bale,
BA-157,bale,
BA-158,bale,
BA-159,bale,
BA-160,bale,
BA-161,bale,
BA-162,bale,
BA-163,bale,
BA-164,bale,
BA-165,bale,
BA-166,bale,
BA-167,bale,
BA-168,bale,
BA-169,bale,
BA-170,bale,
BA-171,bale,
BA-172,bale,
BL-21,blend,
BL-22,blend,
BL-23,blend,
BL-24,blend,
BL-25,blend,
BL-26,blend,
BL-27,blend,
SL-301,sliver,
SL-302,sliver,
SL-303,sliver,
SL-304,sliver,
SL-305,sliver,
SL-306,sliver,
SL-307,sliver,
SL-308,sliver,
SL-309,sliver,
SL-310,sliver,
SL-311,sliver,
SL-312,sliver,
SL-313,sliver,
SL-314,sliver,
RV-401,roving,
RV-402,roving,
RV-403,roving,
RV-404,roving,
RV-405,roving,
RV-406,roving,
RV-407,roving,
RV-408,roving,
RV-409,roving,
RV-410,roving,
RV-411,roving,
RV-412,roving,
RV-413,roving,
RV-414,roving,
RV-415,roving,
RV-416,roving,
YN-501,yarn,
YN-502,yarn,faulty
YN-503,yarn,good
YN-504,yarn,
YN-505,yarn,good
YN-506,yarn,good
YN-507,yarn,
YN-508,yarn,
YN-509,yarn,good
YN-510,yarn,good
YN-511,yarn,faulty
YN-512,yarn,faulty
YN-513,yarn,
YN-514,yarn,
YN-515,yarn,faulty
YN-516,yarn,good
YN-517,yarn,faulty
YN-518,yarn,
YN-519,yarn,
YN-520,yarn,good
YN-521,yarn,good
YN-522,yarn,good
YN-523,yarn,faulty
YN-524,yarn,faulty
