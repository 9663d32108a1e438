P2
# a frame
128 128
255
0 0 0 0 0 0 0 0 0 0 0 0 0 0 0 0 0 0 0 0 0 0 0 0 0 0 0 0 0 0 0 0 0 0 0 0 0 0 0 0 0 0 0 0 0 0 0 0 0 0 0 0 0 0 0 0 174 183 188 192 193 192 189 183 175 163 148 130 109 87 64 44 0 0 0 0 0 0 0 0 0 0 0 0 0 0 0 0 0 0 0 0 0 0 0 0 0 0 0 0 0 0 0 0 0 0 0 0 0 0 0 0 0 0 0 0 0 0 0 0 0 0 0 0 0 0 0 0
0 0 0 0 0 0 0 0 0 0 0 0 0 0 0 0 0 0 0 0 0 0 0 0 0 0 0 0 0 0 0 0 0 0 0 0 0 0 0 0 0 0 0 0 0 0 0 0 0 0 213 225 229 229 225 219 213 207 203 200 199 200 203 207 213 219 225 229 229 225 213 194 166 132 94 59 34 26 0 0 0 0 0 0 0 0 0 0 0 0 0 0 0 0 0 0 0 0 0 0 0 0 0 0 0 0 0 0 0 0 0 0 0 0 0 0 0 0 0 0 0 0 0 0 0 0 0 0
0 0 0 0 0 0 0 0 0 0 0 0 0 0 0 0 0 0 0 0 0 0 0 0 0 0 0 0 0 0 0 0 0 0 0 0 0 0 0 0 0 0 0 0 0 0 227 229 218 199 176 151 128 107 90 76 66 58 53 50 49 50 53 58 66 76 90 107 128 152 177 200 219 229 226 208 174 129 81 42 26 40 0 0 0 0 0 0 0 0 0 0 0 0 0 0 0 0 0 0 0 0 0 0 0 0 0 0 0 0 0 0 0 0 0 0 0 0 0 0 0 0 0 0 0 0 0 0
0 0 0 0 0 0 0 0 0 0 0 0 0 0 0 0 0 0 0 0 0 0 0 0 0 0 0 0 0 0 0 0 0 0 0 0 0 0 0 0 0 0 0 229 213 183 146 109 76 52 36 27 26 29 35 42 49 56 61 64 66 64 61 56 49 42 34 28 26 28 36 53 79 112 150 187 216 229 220 187 135 79 37 27 57 0 0 0 0 0 0 0 0 0 0 0 0 0 0 0 0 0 0 0 0 0 0 0 0 0 0 0 0 0 0 0 0 0 0 0 0 0 0 0 0 0 0 0
0 0 0 0 0 0 0 0 0 0 0 0 0 0 0 0 0 0 0 0 0 0 0 0 0 0 0 0 0 0 0 0 0 0 0 0 0 0 0 0 227 202 159 112 70 41 27 28 40 61 85 111 134 155 172 185 195 202 206 209 210 209 206 201 194 184 171 153 133 109 83 59 39 27 28 44 76 121 169 210 229 218 175 113 54 26 45 108 0 0 0 0 0 0 0 0 0 0 0 0 0 0 0 0 0 0 0 0 0 0 0 0 0 0 0 0 0 0 0 0 0 0 0 0 0 0 0 0
0 0 0 0 0 0 0 0 0 0 0 0 0 0 0 0 0 0 0 0 0 0 0 0 0 0 0 0 0 0 0 0 0 0 0 0 0 0 208 160 105 58 31 27 43 74 111 148 180 204 220 228 229 226 220 212 205 198 193 190 189 190 193 199 205 213 220 226 229 228 219 202 176 143 105 68 39 26 35 68 120 176 218 228 197 134 66 27 43 110 0 0 0 0 0 0 0 0 0 0 0 0 0 0 0 0 0 0 0 0 0 0 0 0 0 0 0 0 0 0 0 0 0 0 0 0 0 0
0 0 0 0 0 0 0 0 0 0 0 0 0 0 0 0 0 0 0 0 0 0 0 0 0 0 0 0 0 0 0 0 0 0 0 0 185 125 67 32 27 51 92 140 182 213 228 228 216 197 173 148 125 104 87 74 64 56 52 49 48 49 52 57 65 75 89 107 128 152 177 200 219 229 226 207 174 128 80 42 26 40 85 148 205 229 206 141 66 26 50 127 0 0 0 0 0 0 0 0 0 0 0 0 0 0 0 0 0 0 0 0 0 0 0 0 0 0 0 0 0 0 0 0 0 0 0 0
0 0 0 0 0 0 0 0 0 0 0 0 0 0 0 0 0 0 0 0 0 0 0 0 0 0 0 0 0 0 0 0 0 0 170 102 47 26 42 86 141 190 221 229 217 189 153 116 83 57 39 29 26 27 31 38 44 50 55 57 58 57 54 49 43 37 31 26 26 30 42 61 89 123 161 196 222 229 214 177 123 69 32 29 67 133 199 229 204 133 56 26 69 158 0 0 0 0 0 0 0 0 0 0 0 0 0 0 0 0 0 0 0 0 0 0 0 0 0 0 0 0 0 0 0 0 0 0
0 0 0 0 0 0 0 0 0 0 0 0 0 0 0 0 0 0 0 0 0 0 0 0 0 0 0 0 0 0 0 0 166 93 39 27 58 116 176 217 229 213 176 130 86 52 31 26 32 48 69 92 115 135 153 167 178 186 192 195 196 195 191 185 177 165 150 132 111 88 65 44 30 26 35 59 97 144 189 221 228 204 153 90 40 27 62 132 202 229 192 110 39 34 106 198 0 0 0 0 0 0 0 0 0 0 0 0 0 0 0 0 0 0 0 0 0 0 0 0 0 0 0 0 0 0 0 0
0 0 0 0 0 0 0 0 0 0 0 0 0 0 0 0 0 0 0 0 0 0 0 0 0 0 0 0 0 0 174 96 38 28 68 134 194 227 222 186 134 82 44 26 30 51 83 118 152 182 204 218 227 229 229 225 221 217 214 212 211 212 214 218 222 226 229 229 225 216 199 175 145 109 74 44 27 30 55 100 155 204 229 217 168 99 42 27 68 146 214 225 165 75 26 63 160 227 0 0 0 0 0 0 0 0 0 0 0 0 0 0 0 0 0 0 0 0 0 0 0 0 0 0 0 0 0 0
0 0 0 0 0 0 0 0 0 0 0 0 0 0 0 0 0 0 0 0 0 0 0 0 0 0 0 0 0 113 44 27 67 138 201 229 213 164 103 53 28 31 58 99 144 184 212 227 229 221 206 186 166 146 129 114 101 92 86 83 82 83 87 94 104 116 132 150 171 191 210 224 229 224 205 172 130 84 46 26 34 72 131 190 226 220 169 94 36 31 88 173 227 206 120 39 37 122 214 0 0 0 0 0 0 0 0 0 0 0 0 0 0 0 0 0 0 0 0 0 0 0 0 0 0 0 0 0
0 0 0 0 0 0 0 0 0 0 0 0 0 0 0 0 0 0 0 0 0 0 0 0 0 0 0 143 61 26 56 128 198 229 209 152 87 39 26 46 91 143 189 219 229 221 198 168 134 103 76 56 41 32 27 26 26 27 28 30 30 29 28 27 26 26 28 34 44 60 83 111 144 177 207 226 228 211 173 122 70 33 28 60 121 187 227 216 156 77 28 46 124 206 226 161 64 26 91 195 226 0 0 0 0 0 0 0 0 0 0 0 0 0 0 0 0 0 0 0 0 0 0 0 0 0 0 0
0 0 0 0 0 0 0 0 0 0 0 0 0 0 0 0 0 0 0 0 0 0 0 0 0 0 94 32 39 106 185 228 213 154 83 35 28 60 115 172 214 229 219 189 148 106 69 43 29 26 31 42 57 74 89 104 116 125 132 136 137 135 130 123 113 100 85 69 53 39 29 26 32 51 81 121 164 203 226 226 198 146 86 39 27 59 126 195 229 203 128 50 27 81 174 229 192 92 27 67 176 229 0 0 0 0 0 0 0 0 0 0 0 0 0 0 0 0 0 0 0 0 0 0 0 0 0 0
0 0 0 0 0 0 0 0 0 0 0 0 0 0 0 0 0 0 0 0 0 0 0 0 0 57 26 73 158 220 222 168 92 37 28 65 127 187 224 227 200 154 104 62 35 26 33 52 79 109 138 163 184 200 211 219 223 226 228 228 228 228 227 226 222 217 208 195 178 156 129 99 70 44 28 27 43 78 126 177 216 229 208 155 89 38 28 70 145 212 227 174 86 28 51 140 220 212 118 33 52 159 229 0 0 0 0 0 0 0 0 0 0 0 0 0 0 0 0 0 0 0 0 0 0 0 0 0
0 0 0 0 0 0 0 0 0 0 0 0 0 0 0 0 0 0 0 0 0 0 0 109 34 39 114 198 229 192 114 46 26 60 125 190 226 222 184 129 76 39 26 36 64 101 141 176 203 220 228 229 224 216 205 195 185 177 171 168 167 169 173 179 188 198 209 218 226 229 226 215 194 163 125 85 49 28 29 56 105 163 211 229 206 147 77 30 36 96 178 227 206 124 42 33 110 205 223 139 41 43 148 228 176 0 0 0 0 0 0 0 0 0 0 0 0 0 0 0 0 0 0 0 0 0 0 0
0 0 0 0 0 0 0 0 0 0 0 0 0 0 0 0 0 0 0 0 0 0 80 26 62 153 221 218 150 69 27 46 111 182 225 222 179 117 62 30 29 55 98 145 186 215 228 227 215 194 170 146 123 103 86 73 63 56 51 49 48 50 53 58 66 77 91 109 131 155 180 203 221 229 224 202 165 117 69 35 26 50 102 166 216 228 194 124 55 26 59 139 213 224 156 62 26 87 190 228 154 48 38 142 228 176 0 0 0 0 0 0 0 0 0 0 0 0 0 0 0 0 0 0 0 0 0 0
0 0 0 0 0 0 0 0 0 0 0 0 0 0 0 0 0 0 0 0 0 59 27 89 183 229 194 109 39 31 84 162 218 226 185 119 59 28 33 70 122 174 211 229 225 204 173 137 104 75 52 38 29 26 26 29 33 36 39 41 42 41 38 35 31 28 26 26 32 42 60 87 120 157 192 219 229 218 183 131 76 36 27 55 114 181 225 220 166 88 32 37 106 192 229 181 83 26 71 177 229 163 52 36 142 228 170 0 0 0 0 0 0 0 0 0 0 0 0 0 0 0 0 0 0 0 0 0
0 0 0 0 0 0 0 0 0 0 0 0 0 0 0 0 0 0 0 0 45 34 113 204 226 165 75 27 51 126 200 229 201 134 67 29 34 75 134 188 222 229 210 174 130 89 56 35 26 28 37 52 70 88 104 119 131 140 147 150 151 149 145 137 127 114 98 81 63 45 32 26 30 49 81 124 170 208 229 221 185 129 70 31 31 72 141 205 229 196 121 48 27 80 171 228 197 100 28 61 169 229 166 53 38 147 229 159 0 0 0 0 0 0 0 0 0 0 0 0 0 0 0 0 0 0 0 0
0 0 0 0 0 0 0 0 0 0 0 0 0 0 0 0 0 0 0 37 42 133 217 217 138 52 27 78 164 223 220 162 87 35 29 69 132 191 225 226 197 150 100 59 33 26 34 55 82 112 140 165 185 201 212 219 224 227 228 228 229 228 227 226 222 217 208 195 176 152 122 90 59 35 26 34 64 109 161 206 229 218 175 112 54 26 45 105 179 226 215 149 66 26 62 153 224 207 112 31 56 166 229 164 49 42 158 229 142 0 0 0 0 0 0 0 0 0 0 0 0 0 0 0 0 0 0 0
0 0 0 0 0 0 0 0 0 0 0 0 0 0 0 0 0 0 33 50 148 224 206 116 37 36 107 192 229 198 122 52 26 53 117 183 224 225 192 139 84 44 26 32 56 91 130 166 194 215 226 229 227 221 213 204 195 188 183 180 179 181 185 191 199 208 217 225 229 227 217 195 163 123 81 46 27 31 61 111 168 213 229 207 151 83 34 30 77 153 216 225 170 84 28 50 139 219 213 118 32 56 168 229 156 42 51 175 226 118 0 0 0 0 0 0 0 0 0 0 0 0 0 0 0 0 0 0
0 0 0 0 0 0 0 0 0 0 0 0 0 0 0 0 0 32 54 157 227 196 99 30 48 132 211 226 171 88 32 35 89 162 216 228 198 141 81 39 26 40 75 121 165 200 222 229 225 211 192 170 149 129 111 97 86 78 72 69 68 70 74 81 90 103 121 142 167 192 213 227 228 214 182 139 90 49 27 33 70 127 186 224 224 181 113 50 26 56 129 203 229 185 98 32 44 130 216 215 119 31 60 175 228 142 34 66 194 216 90 0 0 0 0 0 0 0 0 0 0 0 0 0 0 0 0 0
0 0 0 0 0 0 0 0 0 0 0 0 0 0 0 0 32 55 161 228 189 88 27 59 151 222 216 144 62 26 54 126 196 229 211 156 91 42 26 43 86 137 184 216 229 224 204 175 143 112 84 63 47 36 30 27 26 26 26 27 27 27 26 26 26 28 34 46 65 91 124 160 194 220 229 219 186 138 84 42 26 43 92 156 210 229 203 139 68 27 43 111 191 229 195 108 35 41 127 216 213 114 29 68 187 224 122 27 88 213 195 60 0 0 0 0 0 0 0 0 0 0 0 0 0 0 0 0
0 0 0 0 0 0 0 0 0 0 0 0 0 0 0 35 53 160 229 186 82 26 68 165 227 205 122 45 28 78 158 218 226 182 113 53 26 39 84 141 191 222 229 213 180 141 102 69 45 31 26 28 35 45 57 68 78 86 92 95 96 94 90 82 72 59 45 33 26 27 40 64 100 143 185 217 229 216 177 122 67 31 29 65 128 191 228 216 159 84 32 36 98 182 229 200 113 36 40 129 218 209 104 26 83 202 214 96 26 120 227 162 35 0 0 0 0 0 0 0 0 0 0 0 0 0 0 0
0 0 0 0 0 0 0 0 0 0 0 0 0 0 40 47 153 228 187 81 26 73 173 229 195 106 35 35 101 182 228 212 150 78 32 31 70 130 187 223 228 206 166 119 76 45 29 26 35 53 75 98 121 141 158 171 182 189 194 197 197 196 192 185 173 156 135 109 82 56 35 26 32 55 94 142 189 221 228 205 156 95 45 26 47 104 173 222 224 174 98 37 31 90 176 228 202 113 35 43 136 222 200 88 26 104 217 196 68 35 157 228 119 26 0 0 0 0 0 0 0 0 0 0 0 0 0 0
0 0 0 0 0 0 0 0 0 0 0 0 0 0 39 142 226 192 85 26 74 176 229 189 95 30 44 119 199 229 194 121 53 26 49 107 172 217 229 207 163 110 65 35 26 34 56 86 119 150 176 197 212 221 227 229 229 229 228 227 227 228 228 229 229 225 216 200 176 144 108 71 42 26 31 58 103 156 203 228 221 181 121 62 28 36 86 157 215 227 185 108 41 29 85 173 228 201 109 32 49 149 227 186 68 31 133 228 167 42 60 195 209 72 0 0 0 0 0 0 0 0 0 0 0 0 0 0
0 0 0 0 0 0 0 0 0 0 0 0 0 31 124 221 201 94 26 70 174 229 186 90 28 50 133 210 227 177 97 37 29 73 141 202 229 216 172 115 65 33 26 42 73 113 152 185 209 224 229 228 221 211 200 189 179 171 166 162 162 164 171 181 194 208 220 228 228 217 194 159 117 74 40 26 36 71 124 180 220 228 200 143 78 33 30 73 144 208 229 191 114 43 29 85 175 228 196 100 29 59 166 229 164 48 45 167 228 127 27 101 223 168 35 0 0 0 0 0 0 0 0 0 0 0 0 0
0 0 0 0 0 0 0 0 0 0 0 0 26 102 211 212 108 28 63 167 229 188 89 27 54 141 216 223 162 80 29 38 97 169 220 227 192 134 75 36 26 43 81 126 170 203 223 229 224 209 189 167 145 125 108 94 83 75 70 67 67 69 76 88 104 126 151 177 203 222 229 222 198 158 110 65 33 27 50 98 157 207 229 212 160 92 40 27 64 135 203 229 194 116 44 29 89 180 229 187 87 26 75 186 226 134 31 72 200 211 82 31 153 228 111 27 0 0 0 0 0 0 0 0 0 0 0 0
0 0 0 0 0 0 0 0 0 0 0 28 76 194 223 129 34 52 156 227 194 94 28 54 144 219 220 152 68 26 49 118 190 228 216 165 100 48 26 38 76 127 175 210 228 227 211 185 155 124 96 73 55 43 34 29 27 26 26 26 26 26 26 29 35 47 65 91 123 159 193 219 229 220 190 144 91 47 26 36 77 137 195 227 220 172 104 45 26 59 130 201 229 195 114 42 31 96 189 229 174 70 26 98 207 213 98 26 113 224 174 43 63 203 199 54 59 0 0 0 0 0 0 0 0 0 0 0
0 0 0 0 0 0 0 0 0 0 0 50 169 229 154 46 39 138 223 203 104 30 51 142 219 218 147 62 26 58 133 203 229 202 139 73 32 29 61 114 168 209 228 225 202 168 130 94 65 44 31 26 27 31 38 46 54 60 65 68 67 63 55 45 35 28 26 32 49 77 114 156 195 222 229 211 171 117 64 31 29 62 121 183 224 224 181 112 50 26 56 128 201 229 192 109 38 35 108 200 226 154 52 34 129 224 186 60 39 161 228 120 26 120 229 138 26 0 0 0 0 0 0 0 0 0 0 0
0 0 0 0 0 0 0 0 0 0 31 134 227 182 66 29 115 214 214 119 34 44 134 216 220 147 60 26 64 144 211 228 188 118 55 26 40 88 148 198 226 226 202 163 119 79 49 31 26 30 42 58 76 95 111 126 137 146 152 155 153 147 135 119 99 77 55 37 26 28 45 77 120 167 207 228 223 191 138 81 38 26 52 108 173 220 226 187 117 52 26 56 129 203 229 186 99 33 42 125 213 218 129 36 51 165 229 144 32 75 206 201 64 44 184 213 69 48 0 0 0 0 0 0 0 0 0 0
0 0 0 0 0 0 0 0 0 26 93 210 209 95 26 87 198 224 140 43 36 121 210 223 152 62 26 66 149 216 226 177 103 43 26 55 113 175 217 229 210 170 122 77 44 28 27 40 62 88 115 141 162 180 194 204 211 216 219 220 219 215 208 197 180 157 129 98 66 41 27 29 51 90 140 188 221 228 205 156 96 46 26 45 99 166 217 227 189 119 52 26 58 134 207 228 176 87 28 53 147 224 202 98 26 82 201 214 93 27 130 229 146 28 100 226 151 27 119 0 0 0 0 0 0 0 0 0
0 0 0 0 0 0 0 0 0 54 178 227 134 33 59 172 229 165 59 29 102 200 227 162 69 26 63 148 217 224 171 93 37 29 69 134 194 227 223 189 138 86 47 28 28 46 75 109 142 172 195 212 222 228 229 229 227 224 222 221 223 225 228 229 227 218 201 175 141 102 65 37 26 36 68 116 170 212 229 214 169 107 53 26 41 93 161 215 228 190 118 50 26 63 143 214 225 163 71 26 71 172 229 176 65 30 126 226 174 47 54 189 214 78 37 175 216 72 47 0 0 0 0 0 0 0 0 0
0 0 0 0 0 0 0 0 29 131 227 176 56 35 137 225 192 83 26 80 184 229 177 80 26 57 143 215 224 169 89 34 32 79 149 206 229 212 166 109 60 31 27 45 78 117 156 188 212 225 229 227 220 209 198 187 177 170 164 163 167 175 187 201 215 225 229 224 206 176 137 93 54 30 28 52 97 153 202 228 220 178 116 58 27 38 90 160 215 228 187 113 46 27 71 155 220 218 144 54 28 96 198 225 139 37 54 177 225 116 26 113 227 157 31 96 225 150 26 127 0 0 0 0 0 0 0 0
0 0 0 0 0 0 0 0 78 203 213 97 26 95 207 216 116 31 56 160 228 195 98 30 48 131 210 226 172 90 33 33 86 158 214 229 201 147 87 43 26 36 69 112 156 193 217 229 228 217 201 181 161 142 125 111 99 91 86 86 90 99 114 132 155 179 203 221 229 224 202 165 119 73 38 26 41 83 139 194 226 223 184 122 61 27 38 90 161 217 227 182 106 41 29 83 170 226 206 120 38 39 130 220 205 94 26 101 218 190 56 47 182 217 80 37 178 213 64 56 0 0 0 0 0 0 0 0
0 0 0 0 0 0 0 37 155 229 149 37 55 172 229 155 48 36 128 218 212 122 38 37 115 201 228 180 95 34 33 87 162 217 227 192 132 72 33 27 51 94 143 186 216 229 226 210 186 159 132 106 85 68 55 46 40 35 33 33 36 40 49 63 82 108 139 171 201 223 229 218 187 141 90 48 26 35 72 129 186 224 225 188 125 63 27 38 92 165 219 225 174 95 34 35 100 187 229 188 92 27 62 168 229 167 51 42 162 228 125 26 110 227 154 29 105 228 135 26 148 0 0 0 0 0 0 0
0 0 0 0 0 0 0 93 215 199 75 29 124 223 195 81 26 91 197 226 151 54 29 94 187 229 191 106 38 31 84 162 218 226 187 122 62 29 32 65 116 167 207 227 227 210 182 148 115 86 62 45 34 28 26 26 28 30 31 31 29 27 26 27 34 48 71 102 139 177 209 227 226 202 159 106 57 29 31 65 121 181 222 226 190 126 62 27 40 97 171 223 221 163 81 29 44 121 205 226 161 63 27 98 204 219 114 27 91 215 192 57 48 187 212 70 45 193 199 47 78 0 0 0 0 0 0 0
0 0 0 0 0 0 41 165 228 133 30 71 192 223 127 33 56 163 229 183 80 26 69 165 227 205 123 46 28 76 155 216 227 186 118 57 27 36 78 133 185 219 229 217 189 151 112 78 52 35 27 26 30 38 47 56 65 72 76 75 70 61 50 39 30 26 30 45 73 110 153 193 221 229 212 172 118 66 31 29 60 117 179 221 226 189 123 59 26 44 106 180 226 214 147 66 26 60 147 220 214 126 38 43 145 227 181 59 39 161 228 120 26 121 229 136 26 129 229 105 33 182 0 0 0 0 0 0
0 0 0 0 0 0 96 217 193 66 33 139 228 178 62 31 118 216 212 116 33 46 136 217 219 145 59 26 64 144 211 228 189 119 56 26 40 86 145 196 225 227 204 167 123 83 52 33 26 29 39 54 71 88 104 118 130 138 143 142 135 124 108 89 68 48 32 26 31 52 87 132 177 213 229 219 182 128 72 34 28 58 115 178 222 226 186 118 54 26 50 117 191 229 204 127 50 27 82 176 229 189 86 26 80 193 223 119 27 95 219 184 47 60 202 197 50 66 214 170 29 118 0 0 0 0 0 0
0 0 0 0 0 38 163 228 130 29 78 199 218 113 28 71 183 228 159 56 29 101 197 228 172 80 27 50 127 202 229 196 126 59 26 40 90 152 203 228 223 192 148 101 62 36 26 29 43 64 88 112 134 154 169 182 191 197 201 200 195 186 173 154 130 102 73 48 30 26 39 70 114 163 205 228 223 188 134 76 35 27 57 116 180 223 224 180 110 48 26 59 132 204 229 188 104 35 37 113 204 225 149 49 36 134 226 181 55 44 174 223 100 28 147 228 104 30 166 216 65 60 217 0 0 0 0 0
0 0 0 0 0 86 213 197 69 33 141 228 172 55 35 133 223 200 95 27 65 165 228 199 108 36 36 104 187 229 206 138 66 27 38 88 153 205 229 219 183 133 85 48 29 27 40 64 93 123 150 174 193 206 216 222 226 228 228 228 227 224 218 207 189 165 134 100 66 39 26 31 57 101 152 199 226 225 192 137 78 35 27 59 119 184 225 221 172 100 40 28 72 150 216 224 166 77 26 58 151 224 203 100 27 75 193 221 109 26 114 226 161 33 87 221 165 30 106 229 121 29 173 0 0 0 0 0
0 0 0 0 31 147 229 142 32 72 196 219 111 27 76 190 226 145 45 36 122 212 221 144 55 27 78 165 224 217 155 78 31 34 82 149 204 229 217 177 124 75 40 26 32 54 85 120 153 181 202 217 225 229 229 227 224 221 219 220 222 226 229 229 224 212 191 161 124 85 50 29 28 49 91 144 194 225 226 194 138 77 35 28 62 125 191 227 217 161 86 33 33 90 171 225 212 136 52 28 92 190 228 160 53 35 139 228 167 41 61 197 208 69 42 184 210 63 55 208 177 31 116 229 0 0 0 0
0 0 0 0 65 199 210 84 28 129 226 178 59 34 133 224 196 87 26 76 179 229 182 86 27 52 135 211 227 176 97 38 29 71 139 200 228 218 176 121 69 36 26 38 67 104 142 176 202 219 228 229 225 218 209 200 192 185 181 181 186 195 206 217 226 229 225 209 181 144 101 61 33 26 44 84 138 191 224 226 194 136 74 33 29 68 134 198 229 209 146 71 28 43 113 193 229 191 101 32 45 137 221 206 101 26 83 204 210 83 30 147 229 122 26 131 229 113 28 163 216 62 65 221 0 0 0 0
0 0 0 0 117 227 166 41 56 182 225 124 29 70 186 227 145 44 38 130 218 215 129 43 32 99 187 229 199 122 51 26 57 124 190 227 221 180 123 69 34 26 42 76 118 159 192 216 227 229 223 211 196 181 166 153 142 133 128 128 134 144 159 177 196 214 226 229 220 196 159 114 70 37 26 40 80 136 190 224 226 191 132 69 30 32 77 146 208 229 198 127 55 26 61 141 214 224 158 65 26 82 185 228 156 47 43 160 229 135 28 95 221 173 37 80 219 165 30 111 229 109 33 189 0 0 0 0
0 0 0 40 170 225 113 26 103 218 195 73 29 120 220 202 92 26 75 181 229 176 78 26 63 152 221 219 153 72 27 42 103 175 222 225 189 130 73 35 26 44 81 126 169 203 223 229 224 211 192 171 150 131 114 101 90 83 78 78 82 91 105 124 147 173 198 218 229 226 206 170 124 77 40 26 39 79 136 191 225 224 186 124 62 28 37 89 161 217 226 181 104 39 30 86 173 227 204 115 36 42 136 222 200 87 26 109 222 182 50 53 191 211 71 43 188 206 55 66 217 159 26 143 220 0 0 0
0 0 0 76 209 198 66 36 154 229 150 38 54 170 229 159 51 34 123 216 215 127 41 34 108 196 229 186 103 38 30 79 153 212 229 200 143 81 38 26 43 82 130 175 208 226 229 218 198 174 148 123 101 83 68 58 50 45 42 41 44 50 60 75 95 121 151 182 209 226 228 212 178 131 81 42 26 39 81 139 195 227 221 179 114 54 26 45 105 178 225 218 159 78 28 44 120 203 227 167 70 26 86 193 225 136 33 66 194 215 88 30 148 228 115 26 144 227 95 36 186 199 41 96 229 0 0 0
0 0 0 122 228 157 36 68 196 217 102 26 94 207 215 111 29 63 170 229 182 81 26 64 156 223 215 142 61 26 54 125 195 229 213 160 96 45 26 39 77 127 175 210 228 227 212 188 158 128 101 78 60 47 38 32 29 27 26 26 26 28 32 40 53 73 100 133 168 200 223 229 216 182 134 82 42 26 41 85 145 200 228 217 168 100 44 26 58 126 196 229 203 130 53 26 71 161 225 207 116 34 47 150 228 180 60 37 155 229 132 27 103 225 159 30 100 227 139 26 145 223 72 58 219 0 0 0
0 0 37 167 225 112 26 109 222 187 62 34 139 227 183 69 28 104 206 222 140 47 32 104 195 229 184 98 34 34 91 168 221 225 182 116 58 28 33 69 120 171 209 228 227 209 181 147 114 85 62 45 34 28 26 26 27 29 30 31 30 28 26 26 29 39 58 84 119 157 193 220 229 217 183 134 81 40 26 44 92 154 207 229 209 153 85 35 30 75 150 213 227 179 96 33 38 112 200 227 163 62 28 105 210 212 97 26 113 225 172 41 66 205 195 51 63 211 178 33 104 229 110 34 193 182 0 0
0 0 64 202 205 72 34 152 229 147 36 59 179 228 144 40 44 146 226 198 98 28 54 146 220 217 145 61 26 58 133 202 229 204 143 77 34 28 57 107 161 204 227 227 209 178 142 106 76 52 37 28 26 27 31 37 42 47 51 52 51 46 40 32 27 26 32 47 73 109 149 189 218 229 217 182 130 76 37 26 50 103 166 215 229 198 135 67 28 40 100 177 226 214 145 62 26 68 161 226 201 102 28 66 180 228 137 31 76 206 203 68 40 175 219 81 38 183 207 54 69 220 149 26 159 210 0 0
0 0 99 223 173 43 58 188 220 108 26 93 209 212 104 27 73 183 229 165 63 27 86 182 229 192 106 37 33 91 170 223 222 173 104 47 26 43 89 145 194 223 229 212 180 142 103 71 47 32 26 27 32 41 51 60 69 76 80 83 82 76 67 55 43 32 26 28 41 66 103 145 187 218 229 216 178 124 70 33 28 59 117 180 223 225 182 112 49 26 58 131 203 229 187 103 34 38 117 207 223 143 44 39 143 228 172 48 49 178 222 101 27 141 229 116 27 150 224 84 44 200 182 30 124 226 0 0
0 0 137 229 138 28 89 213 199 73 30 130 225 187 71 28 107 209 218 129 39 38 122 209 225 160 72 26 52 127 200 229 203 138 71 30 31 68 124 179 217 229 217 187 147 106 71 45 30 26 29 38 51 65 78 91 101 109 114 117 116 111 101 87 71 53 38 27 26 38 63 101 145 188 220 229 212 170 114 61 29 32 72 135 196 228 215 159 87 34 32 86 166 223 217 146 60 26 78 176 229 180 72 27 107 216 200 74 32 146 229 134 27 107 227 149 27 117 229 115 29 173 207 46 92 229 0 0
0 37 170 223 103 26 122 227 171 48 46 163 229 156 46 40 141 225 198 95 27 59 155 225 209 127 47 28 78 160 219 224 176 105 46 26 47 98 157 205 228 224 197 157 114 75 47 30 26 30 42 58 76 93 109 122 133 141 147 149 149 145 136 122 105 84 62 42 29 26 37 63 102 149 193 222 228 206 159 101 50 26 40 89 156 211 229 198 131 60 26 51 124 201 229 184 95 30 48 139 221 207 104 27 77 197 218 102 26 116 226 164 36 79 216 177 37 87 225 146 26 145 222 67 65 223 128 0
0 56 196 208 74 34 154 229 141 32 68 190 223 125 31 60 171 229 173 68 26 85 184 229 187 97 32 39 107 187 228 210 147 76 32 31 69 128 185 221 229 210 172 127 85 52 32 26 30 44 62 83 103 122 139 152 162 170 175 177 176 174 167 155 138 117 93 68 45 30 26 38 66 108 156 199 226 226 196 144 84 39 26 53 113 180 224 222 172 97 37 30 84 168 225 212 132 47 31 104 203 223 136 36 54 173 227 130 28 89 216 188 51 56 199 199 53 64 213 172 30 117 229 91 46 211 155 0
0 80 215 188 52 50 180 223 112 26 93 210 209 97 26 84 195 225 146 47 33 113 205 226 162 71 26 56 135 207 229 191 120 55 26 43 94 155 205 228 222 191 146 100 62 36 26 29 42 62 85 109 130 149 165 177 186 193 197 198 198 196 191 182 168 149 125 98 70 46 29 26 40 72 117 166 208 229 220 182 124 66 30 32 74 141 203 229 204 136 62 26 53 131 208 226 167 72 26 75 179 229 163 52 38 150 229 154 36 67 200 206 69 41 179 215 71 46 197 193 40 93 229 115 34 194 178 0
0 104 225 165 37 69 200 211 87 27 119 223 192 74 27 108 212 215 120 34 46 138 219 216 137 52 27 76 160 220 222 169 95 39 27 59 118 178 219 229 210 170 122 77 45 28 27 38 58 83 109 133 155 172 186 197 204 209 212 214 213 212 208 202 191 176 155 129 99 69 43 28 28 46 82 131 180 217 229 210 162 101 48 26 46 103 173 222 223 172 94 34 34 97 183 229 194 101 30 52 153 228 185 70 30 127 226 175 49 51 183 219 89 31 159 224 91 35 179 208 53 73 224 137 27 177 195 0
0 127 229 142 29 89 215 195 67 33 142 228 172 56 34 131 222 202 98 27 61 160 227 203 115 39 33 96 180 227 212 148 75 30 33 77 140 196 226 224 195 149 100 60 34 26 32 50 75 103 130 154 175 191 202 211 217 220 222 223 223 222 219 215 208 196 179 155 127 95 64 39 26 31 55 97 148 196 225 225 193 136 75 33 30 71 139 204 229 199 126 53 26 69 156 223 213 128 41 38 129 221 202 87 26 108 219 192 62 39 166 226 108 27 140 229 110 29 162 218 67 58 216 155 26 159 208 0
0 148 228 122 26 109 223 179 52 43 161 229 153 43 44 151 228 187 79 26 78 178 229 188 96 31 42 116 196 229 200 129 59 26 42 95 159 209 229 217 179 130 82 47 28 27 41 64 92 122 149 172 190 204 214 220 224 226 228 228 228 227 226 223 218 210 196 177 151 120 87 56 33 26 38 70 117 169 212 229 214 168 105 49 26 47 107 179 225 218 156 76 27 48 129 210 224 152 55 30 109 212 212 103 26 92 211 204 76 32 150 229 124 26 124 229 126 26 146 224 81 47 207 170 27 144 217 0
34 165 224 104 26 126 228 163 41 54 177 227 136 34 56 167 229 172 65 27 93 192 229 174 80 27 52 132 207 228 187 112 48 26 52 111 174 218 229 208 164 113 68 38 26 31 50 77 108 138 164 186 202 214 221 226 228 229 229 229 229 229 229 227 224 219 209 193 171 142 109 74 45 28 28 50 90 143 192 224 226 193 134 71 31 33 80 153 214 227 181 99 35 35 106 195 229 171 70 26 94 202 219 117 28 79 202 212 88 28 136 229 138 27 110 228 140 26 133 228 93 40 197 182 30 130 223 59
41 178 219 90 29 141 229 149 34 65 189 223 122 29 66 180 229 158 54 30 107 203 226 161 68 26 63 146 215 225 175 99 40 27 62 124 186 223 227 199 151 100 58 32 26 36 59 89 121 151 176 196 210 220 226 228 229 229 229 229 229 229 229 229 228 224 216 204 185 159 128 93 59 35 26 37 69 118 172 214 229 210 159 94 41 26 60 128 199 229 199 122 46 28 87 180 229 185 82 26 83 194 224 128 31 69 194 218 99 26 125 229 149 29 100 226 150 27 122 229 103 35 189 191 33 120 226 67
48 188 213 79 33 153 229 137 30 75 198 218 110 27 76 190 226 147 47 35 118 210 223 150 59 26 72 157 220 222 165 88 35 30 71 135 194 227 224 191 141 90 50 29 27 41 67 99 131 161 185 203 216 224 228 229 229 229 228 227 228 228 229 229 229 226 221 211 195 172 142 108 73 44 27 30 54 98 152 201 228 221 179 115 55 26 45 108 183 227 211 140 58 26 73 167 228 194 92 26 75 188 226 137 34 63 187 221 107 26 117 227 156 31 92 224 158 28 114 229 111 32 183 197 36 112 228 73
54 196 207 71 37 161 228 128 28 83 205 213 101 26 84 196 224 139 42 38 127 215 219 141 53 27 79 165 224 218 157 81 32 32 78 143 200 228 221 184 133 83 46 27 28 46 74 107 139 168 191 208 219 226 229 229 229 227 226 226 226 227 228 229 229 228 223 215 200 180 152 119 84 52 31 26 44 83 135 188 223 227 194 133 68 29 36 92 168 223 219 154 68 26 64 158 226 199 98 27 70 183 227 142 36 58 183 223 112 26 112 226 162 33 87 222 163 30 109 229 116 30 179 200 38 107 228 77
59 200 203 66 40 167 227 122 27 88 208 210 96 26 90 201 222 133 39 41 133 217 216 136 49 28 84 170 225 215 152 76 30 34 82 148 204 229 218 180 128 78 43 26 30 49 78 111 144 172 195 211 221 227 229 229 228 226 225 224 225 226 227 229 229 229 225 217 203 184 158 126 91 58 34 26 38 72 123 177 218 229 203 146 79 33 31 81 157 218 223 163 75 26 59 153 225 202 101 27 68 180 228 145 37 56 180 224 115 26 109 225 164 34 85 221 165 30 107 229 118 30 177 202 40 105 229 79
62 203 201 63 42 171 226 118 26 92 210 208 92 26 93 203 221 130 37 43 136 219 215 133 48 29 86 173 226 214 149 74 29 35 85 151 205 229 217 178 126 76 41 26 30 50 80 113 146 174 196 212 222 227 229 229 228 226 225 224 224 225 227 228 229 229 225 217 204 185 159 127 93 61 36 26 35 67 115 170 213 229 209 155 87 36 29 74 151 215 225 167 78 26 58 153 225 202 101 27 68 180 228 145 37 56 180 224 115 26 109 225 164 34 85 221 165 30 107 229 118 30 177 201 39 106 229 78
62 203 200 62 42 171 225 118 26 92 211 208 92 26 93 203 221 129 37 43 136 219 215 133 48 29 86 173 226 214 150 74 29 35 84 150 205 229 217 178 126 77 42 26 30 50 79 113 145 173 195 211 222 227 229 229 228 226 225 224 225 226 227 229 229 229 225 217 203 183 157 126 92 60 36 26 35 65 113 167 212 229 211 158 90 38 28 72 149 215 225 166 77 26 60 155 226 200 98 27 70 183 228 142 36 59 183 223 112 26 112 226 161 33 88 222 162 29 111 229 114 31 180 199 37 110 228 75
61 202 202 64 41 169 226 120 26 90 209 209 94 26 91 202 222 132 38 42 133 218 216 135 49 28 84 170 225 216 152 77 30 34 81 147 203 229 219 181 130 80 44 27 29 48 76 109 141 170 193 209 220 226 229 229 229 227 226 225 226 227 228 229 229 228 223 214 200 180 153 121 88 57 34 26 37 68 116 170 213 229 209 156 88 36 29 75 153 217 223 161 72 26 64 160 227 196 93 26 75 187 226 137 34 63 188 221 106 26 118 228 155 31 94 224 156 28 117 229 108 33 186 194 35 116 227 69
57 199 205 68 39 165 227 125 27 85 206 212 99 26 86 198 223 137 41 39 128 215 219 141 53 27 79 165 223 218 158 82 32 32 76 141 199 228 221 186 136 85 47 28 28 44 71 103 135 164 187 205 217 225 228 229 229 228 228 227 227 228 229 229 229 226 221 211 195 173 146 114 81 52 31 26 40 74 124 176 217 229 205 149 81 33 31 82 160 221 220 154 66 26 71 168 229 190 85 26 82 194 224 128 31 70 194 217 98 26 127 229 146 28 102 227 147 26 126 229 99 37 193 187 31 125 224 62
52 193 209 74 35 158 229 133 29 78 201 216 107 26 79 192 226 145 46 35 119 210 222 149 59 26 71 157 220 222 166 90 36 29 69 133 192 226 225 193 145 94 53 30 26 39 63 94 126 155 180 199 212 221 226 229 229 229 229 229 229 229 229 229 228 224 216 204 187 164 136 104 72 45 28 27 46 83 134 185 221 228 198 138 72 30 35 92 170 225 215 143 58 26 80 178 229 181 76 26 92 202 220 117 28 79 202 212 87 28 138 229 135 26 114 229 136 26 138 227 88 43 202 177 28 137 220 53
45 185 215 83 31 147 229 143 32 69 193 221 118 28 69 183 228 156 53 31 109 203 226 160 68 26 62 146 215 226 176 101 41 27 60 121 183 222 228 202 156 105 62 34 26 34 54 83 114 143 169 190 205 216 223 227 228 229 229 229 229 229 229 227 224 219 209 195 176 152 123 92 62 38 26 31 54 96 147 196 226 224 187 125 62 27 42 104 182 228 207 130 48 29 93 189 229 168 64 28 105 211 213 103 26 92 211 203 74 33 153 228 121 26 128 229 121 26 152 222 75 52 211 163 26 152 212 44
38 174 221 96 28 134 229 156 38 59 182 226 131 33 59 171 229 169 63 27 95 193 229 173 80 27 52 132 207 229 188 115 50 26 50 107 170 216 229 211 170 120 74 41 27 29 45 70 99 128 155 177 194 207 216 222 225 227 228 228 228 228 226 223 218 211 199 183 162 136 107 78 51 32 26 37 66 111 162 207 229 218 174 109 50 26 52 121 195 229 196 113 39 34 109 202 226 153 52 33 122 219 202 87 26 109 220 190 61 41 169 225 104 27 145 228 104 30 168 215 61 65 220 146 26 169 201 35
32 159 226 111 26 118 226 172 47 48 168 229 147 40 47 156 229 183 76 26 80 180 229 187 95 31 42 115 195 229 201 132 62 27 40 90 154 206 229 220 185 137 89 52 30 26 36 56 83 111 137 161 180 195 206 214 219 222 223 224 224 222 220 215 209 199 185 167 144 118 90 62 40 27 28 47 82 130 179 217 229 208 156 91 39 27 66 140 208 228 181 94 31 44 128 213 219 133 40 41 142 226 188 70 30 128 226 174 47 53 186 217 85 33 165 222 85 38 186 202 47 82 227 126 30 186 186 28
27 140 229 130 27 99 220 188 60 37 150 229 166 51 37 137 224 198 94 27 63 162 227 202 114 39 33 96 179 227 213 151 78 32 31 72 134 191 225 226 200 157 109 67 39 26 29 43 65 91 117 141 161 178 191 201 207 212 214 215 215 213 209 203 194 182 166 146 123 97 71 47 31 26 35 62 102 151 197 225 226 193 135 71 30 34 85 161 220 222 161 74 26 58 150 223 207 111 31 55 163 229 168 53 38 151 229 152 35 70 203 203 65 44 185 211 65 52 203 185 35 103 229 103 39 204 165 26
26 119 228 152 32 79 208 204 78 29 128 225 185 67 29 114 215 213 116 33 48 141 220 215 137 52 27 75 158 219 223 173 99 42 26 55 111 172 215 229 215 178 132 87 52 31 26 32 48 70 94 117 138 157 171 182 191 196 200 201 200 197 192 185 174 161 143 123 99 75 53 35 26 30 48 82 127 174 212 229 216 172 110 53 26 46 108 183 228 210 137 55 26 79 174 229 189 87 26 75 186 227 144 38 53 174 227 127 27 92 218 184 47 61 204 194 47 71 218 162 27 129 227 79 55 218 140 29
30 95 222 175 43 59 191 218 101 26 103 216 204 89 26 90 199 224 141 45 35 115 206 225 161 71 26 55 133 206 229 194 124 58 26 39 87 147 199 227 225 199 157 112 72 43 28 26 35 51 71 92 112 131 146 159 168 175 179 180 179 176 170 161 149 134 116 96 75 54 37 27 27 40 68 107 153 196 224 227 199 146 84 37 28 65 136 204 229 191 109 38 34 104 196 228 165 63 27 101 206 218 116 28 75 197 217 99 26 120 227 159 33 85 220 170 33 97 227 134 26 157 216 56 78 228 111 40
0 70 208 197 61 41 167 227 128 29 78 199 219 116 29 66 177 229 168 64 27 88 186 229 186 97 32 38 105 185 228 213 152 82 34 29 62 119 176 216 229 216 183 141 98 63 39 27 27 35 49 66 84 102 117 130 140 147 151 153 152 148 142 132 120 105 88 70 52 37 27 26 37 59 94 137 181 215 229 216 175 116 59 27 38 91 165 220 223 165 80 28 50 135 216 219 135 43 38 132 222 200 86 26 104 216 198 71 33 151 229 128 26 115 229 140 26 128 229 103 34 186 196 37 108 229 81 0
0 48 187 216 87 29 138 229 158 40 54 174 228 146 41 45 148 227 194 91 27 62 158 225 208 127 48 28 76 157 218 226 181 111 51 26 42 89 147 197 225 227 207 171 129 90 58 37 27 26 33 44 58 73 86 98 108 115 120 121 120 116 110 100 89 75 60 46 34 27 26 35 56 87 126 169 206 227 225 196 144 85 39 27 58 124 193 229 206 132 54 26 75 167 227 199 102 29 58 164 229 172 58 34 138 228 170 46 51 182 220 94 29 149 227 106 29 161 220 71 53 210 167 27 142 219 53 0
0 32 157 227 119 26 105 221 187 62 35 142 228 178 63 30 115 214 215 123 37 40 125 210 224 160 73 26 50 123 197 229 207 145 77 33 28 60 113 168 210 229 224 199 163 124 87 58 38 28 26 29 37 47 57 67 75 82 86 87 86 83 77 69 59 48 38 30 26 27 37 56 85 121 161 198 223 229 209 166 109 55 27 38 88 159 216 226 178 97 34 37 109 197 228 169 69 26 89 195 225 137 36 54 173 228 135 30 80 209 199 62 44 183 214 72 45 193 198 45 83 226 131 28 178 196 33 0
0 26 122 228 154 34 72 201 212 93 26 106 216 205 94 26 81 189 228 159 59 27 89 184 229 192 106 38 32 88 166 221 224 180 112 54 26 37 78 132 183 217 229 220 195 160 123 89 62 43 31 26 26 30 35 42 47 52 55 56 55 52 48 42 36 30 26 26 30 41 60 88 122 159 194 220 229 216 180 128 73 34 28 62 126 193 229 210 142 63 26 61 147 220 215 131 42 37 127 219 206 98 26 86 204 214 96 26 118 226 166 38 73 211 187 43 74 218 164 28 121 229 92 44 208 162 26 0
0 32 84 216 189 55 44 170 227 131 30 71 190 224 132 35 50 154 227 193 93 27 57 148 221 217 145 62 26 55 128 198 229 209 152 86 39 26 48 93 146 192 221 229 219 195 163 129 97 71 51 37 30 26 26 27 29 31 33 33 33 32 29 27 26 26 29 37 50 69 96 128 162 195 219 229 220 190 142 88 43 26 45 98 166 219 226 179 100 37 33 97 186 229 187 90 27 63 168 229 174 62 31 127 225 184 59 39 160 228 125 26 113 228 148 27 114 229 122 27 163 214 56 76 226 120 35 0
0 55 51 188 216 90 28 130 228 171 50 42 153 229 173 60 30 113 211 219 134 44 33 106 196 229 184 100 36 32 86 162 218 227 190 127 67 31 29 57 104 154 196 222 229 220 199 170 140 111 85 65 50 39 33 29 27 26 26 26 26 26 27 29 32 39 49 64 84 110 139 170 199 221 229 221 194 150 98 52 27 35 78 142 203 229 205 137 61 26 58 141 216 221 146 53 29 103 204 222 131 35 55 171 229 143 33 68 198 211 81 32 158 226 103 29 159 222 79 45 201 183 31 119 227 76 62 0
0 0 30 148 229 133 28 86 210 206 85 26 109 216 207 99 26 71 178 229 177 77 26 66 157 223 215 144 64 26 50 118 189 227 218 171 108 55 27 32 63 109 157 196 221 229 223 206 183 156 130 107 87 71 59 50 44 40 38 37 38 40 44 49 58 70 86 106 130 156 183 207 224 229 220 194 152 103 58 29 30 64 122 186 225 220 167 90 34 35 98 185 229 192 99 30 52 151 226 194 84 26 95 208 212 95 26 113 224 176 45 60 199 203 60 52 200 194 43 82 225 137 26 167 207 42 0 0
0 0 27 101 222 178 49 49 174 227 131 31 66 183 227 146 44 39 133 219 212 122 39 36 110 197 229 188 107 40 28 73 145 206 229 208 156 95 47 26 34 65 109 154 192 217 229 227 216 198 177 155 134 116 101 89 80 74 71 69 70 74 80 89 101 116 134 155 177 198 216 228 228 216 189 149 103 60 31 28 55 108 171 218 227 189 118 50 26 66 148 218 220 147 56 28 94 195 227 149 46 40 145 228 174 53 42 163 228 127 26 104 225 162 32 94 225 148 26 132 227 87 46 207 166 26 0 0
0 0 47 58 194 214 88 28 126 226 179 58 35 136 225 192 81 26 84 187 229 171 74 26 64 153 220 220 157 76 29 38 95 166 217 228 199 146 88 44 26 34 63 103 146 183 210 225 229 225 214 199 183 167 152 140 130 123 119 118 119 123 130 140 152 167 183 199 214 225 229 224 208 179 141 98 58 31 27 51 100 160 211 229 204 141 69 27 44 114 195 229 187 95 29 51 146 224 201 96 26 78 193 223 122 28 81 206 206 76 34 158 227 108 27 147 226 95 35 183 203 45 88 228 112 36 0 0
0 0 88 30 147 229 140 31 76 200 216 104 26 85 198 223 133 38 44 138 221 211 124 42 33 100 186 229 202 128 55 26 51 113 180 223 226 194 140 85 44 26 32 56 92 131 168 197 216 227 229 226 219 209 199 190 182 176 172 171 172 176 182 190 200 210 219 226 229 226 215 194 164 127 87 52 29 28 51 97 155 206 229 212 158 86 34 32 86 169 225 212 135 49 29 98 196 227 154 50 35 132 224 190 70 31 136 229 160 37 68 204 200 58 52 197 198 49 72 220 155 26 143 221 61 75 0 0
0 0 0 28 92 217 191 61 37 152 229 159 46 43 150 228 185 76 26 84 185 229 178 83 27 52 134 209 227 181 104 42 27 62 126 189 225 225 192 141 88 48 28 28 47 77 112 146 176 199 215 225 229 229 227 223 220 216 214 214 214 216 220 223 227 229 229 224 214 197 173 142 107 72 43 27 30 55 100 155 204 229 217 168 100 42 27 67 144 213 226 168 78 26 60 156 226 198 95 26 74 187 226 136 33 65 190 220 102 26 124 229 148 29 102 227 146 26 128 228 96 39 197 182 29 0 0 0
0 0 0 57 46 176 224 114 26 95 212 207 92 26 92 202 222 133 39 40 130 216 218 141 53 27 77 163 222 220 162 86 34 30 70 134 192 226 225 195 147 97 56 32 26 36 59 87 118 147 172 192 206 216 223 227 228 229 229 229 229 229 228 226 223 216 205 190 169 144 114 83 54 33 26 35 64 108 160 206 229 218 174 108 49 26 54 124 198 229 193 108 36 37 116 207 223 144 46 37 133 224 194 76 28 122 225 178 50 50 183 218 87 32 163 222 85 38 187 202 46 84 227 123 31 0 0 0
0 0 0 111 26 117 226 173 49 46 164 229 152 43 44 149 227 190 84 26 72 171 229 196 106 35 36 101 184 228 211 147 75 31 32 74 136 192 225 227 201 158 111 69 40 27 28 41 61 86 111 134 154 171 184 194 201 206 208 209 208 205 201 193 183 170 152 131 107 82 58 38 27 28 45 78 122 171 211 229 217 174 111 53 26 46 109 184 228 209 134 53 27 82 178 229 184 81 26 82 192 225 135 34 61 183 224 116 26 104 223 173 39 73 213 181 38 86 225 145 26 148 220 63 71 0 0 0
0 0 0 0 42 59 191 218 102 26 101 214 206 93 26 86 196 225 147 49 32 108 201 227 170 79 27 48 122 198 229 203 137 69 29 33 73 132 187 222 229 210 174 131 89 56 35 26 28 38 54 72 90 107 122 134 144 151 155 156 154 150 143 133 120 105 87 69 51 36 27 27 38 62 98 142 185 218 229 213 169 109 53 26 43 100 174 224 218 154 70 26 58 148 222 211 121 35 46 147 227 187 71 29 122 224 183 56 43 170 225 106 26 138 229 116 27 152 223 79 47 205 174 28 0 0 0 0
0 0 0 0 94 27 129 228 167 46 47 163 229 158 48 38 135 222 204 105 30 51 142 219 218 145 60 26 60 137 206 229 198 133 67 30 31 68 123 177 215 229 220 193 156 116 81 54 36 27 26 31 39 49 60 69 78 84 87 88 87 83 76 68 58 48 37 29 26 28 39 59 89 126 166 202 225 227 204 158 101 50 26 42 97 169 221 223 168 86 30 43 122 207 225 155 58 29 104 206 219 120 30 68 188 223 116 26 99 220 183 48 59 200 200 54 61 210 178 33 106 229 105 37 0 0 0 0
0 0 0 0 163 38 64 194 218 103 26 95 209 213 107 27 69 177 229 173 72 26 74 169 227 205 125 48 27 70 147 211 229 197 134 71 32 29 59 108 161 203 226 228 212 184 150 116 86 61 44 33 27 26 27 29 32 35 36 37 36 34 31 29 26 26 28 35 47 66 92 124 159 193 218 229 221 190 142 88 43 26 45 100 168 220 225 176 97 35 34 101 190 229 182 84 26 69 175 229 166 55 35 137 227 175 52 44 170 226 112 26 126 229 134 26 128 229 107 31 178 204 45 91 0 0 0 0
0 0 0 0 0 91 27 127 227 174 52 40 149 229 177 65 28 106 207 222 141 49 30 98 189 229 192 110 41 29 76 151 211 229 200 141 79 36 26 47 89 138 183 214 229 226 210 186 158 130 104 82 65 52 42 36 32 30 29 29 29 31 33 37 44 54 68 87 110 137 166 193 216 228 226 206 169 120 71 35 27 52 108 173 221 225 179 103 39 30 87 175 228 200 109 33 46 141 223 200 92 26 88 203 215 102 26 107 222 181 48 56 196 206 63 50 198 196 44 81 225 138 26 0 0 0 0 0
0 0 0 0 0 165 40 58 186 223 119 28 76 193 224 135 38 44 142 223 206 113 35 39 117 202 229 183 101 38 30 77 150 209 229 206 153 92 46 26 35 66 110 155 192 217 229 227 216 199 178 157 137 119 104 92 84 78 74 74 75 79 85 95 107 123 141 162 184 204 220 229 226 210 180 139 93 52 28 31 65 121 182 224 223 177 104 41 28 79 164 224 212 130 45 33 112 208 220 130 35 52 164 229 154 40 55 183 222 104 26 128 229 138 26 119 229 123 27 158 218 64 65 0 0 0 0 0
0 0 0 0 0 0 102 26 111 221 192 70 29 120 219 204 97 27 68 171 229 188 92 29 49 132 209 227 177 97 37 29 74 143 203 229 215 170 112 62 32 27 44 78 118 157 190 213 226 229 226 217 206 193 181 170 162 155 152 150 152 157 164 173 184 196 209 220 228 229 223 207 180 144 103 63 35 26 42 83 140 196 227 219 170 99 40 28 76 157 221 218 146 57 27 89 189 229 162 56 32 124 221 196 76 29 129 227 166 40 64 201 203 62 49 195 201 51 69 219 157 26 0 0 0 0 0 0
0 0 0 0 0 0 180 52 44 164 229 148 39 49 160 229 176 68 27 92 192 229 171 76 26 57 141 213 226 176 98 39 28 66 130 192 226 224 190 138 86 47 27 29 48 77 112 146 176 199 215 225 229 229 227 224 221 218 216 215 216 219 222 225 228 229 228 222 211 192 167 135 99 65 38 26 33 62 110 165 210 229 211 158 89 36 30 77 157 219 221 155 66 26 72 170 229 186 80 26 89 200 220 118 28 80 204 210 84 30 144 229 127 26 123 229 124 26 151 223 75 53 0 0 0 0 0 0
0 0 0 0 0 0 0 126 28 83 204 215 105 26 79 191 226 148 48 33 114 206 225 158 67 26 62 144 214 226 180 105 44 26 54 112 174 217 229 210 169 119 74 42 27 28 42 66 93 121 147 169 187 200 210 216 221 223 224 225 224 223 220 215 207 196 182 162 139 112 83 56 36 26 31 54 94 143 191 223 227 196 139 74 31 33 84 161 220 221 159 72 26 62 156 225 202 103 28 63 173 229 156 44 46 165 229 136 29 86 215 189 50 58 202 196 48 70 218 161 27 0 0 0 0 0 0 0
0 0 0 0 0 0 0 203 77 29 127 225 187 70 28 109 211 216 124 36 42 130 214 221 149 62 26 63 142 211 228 188 118 54 26 41 90 150 200 227 225 199 159 115 75 46 29 26 32 46 64 84 103 120 135 147 156 162 166 167 165 161 153 143 130 114 96 77 57 40 29 26 35 57 92 135 180 215 229 216 174 114 57 27 40 97 171 223 219 157 73 26 57 146 221 212 121 36 46 147 227 186 70 29 124 225 181 54 44 173 224 103 27 142 229 112 28 157 221 74 51 0 0 0 0 0 0 0
0 0 0 0 0 0 0 0 164 44 49 166 229 156 47 38 136 223 204 105 30 51 141 219 218 146 61 26 59 135 205 229 200 136 71 31 30 64 118 172 212 229 223 198 162 123 88 59 39 29 26 28 35 44 53 62 69 74 78 78 77 73 67 59 50 40 32 27 26 32 46 70 103 141 180 212 229 223 193 142 85 40 26 54 115 185 227 215 150 69 26 56 142 218 217 134 43 36 126 219 206 98 26 88 206 212 92 27 123 228 160 34 80 216 178 38 84 223 152 26 0 0 0 0 0 0 0 0
0 0 0 0 0 0 0 0 225 122 28 77 195 222 127 33 53 157 228 192 92 27 56 147 220 218 148 65 26 52 122 193 229 213 160 94 44 26 41 82 133 181 214 229 225 206 178 146 115 87 65 49 37 31 27 26 26 26 26 27 26 26 26 26 28 33 41 55 74 99 128 161 192 217 229 224 199 156 103 55 28 33 75 140 201 229 205 137 61 26 59 144 217 219 141 50 31 110 209 218 122 31 62 180 227 131 29 80 207 202 68 39 173 220 86 35 176 213 62 59 0 0 0 0 0 0 0 0
0 0 0 0 0 0 0 0 0 206 86 26 107 214 209 103 27 67 172 229 183 84 26 58 147 219 220 156 74 28 42 103 176 223 225 186 126 69 33 27 49 89 135 178 209 226 229 220 202 180 157 134 114 97 83 73 65 60 57 57 58 62 68 76 88 103 122 144 167 191 211 225 229 219 194 156 109 64 33 27 53 106 169 217 227 189 118 49 26 67 151 219 218 143 53 29 100 200 225 141 41 45 155 229 164 45 49 175 225 113 26 120 228 145 27 112 229 129 26 0 0 0 0 0 0 0 0 0
0 0 0 0 0 0 0 0 0 226 180 60 34 133 224 195 86 26 78 182 229 179 82 26 56 142 215 224 169 88 33 32 81 151 208 229 211 163 105 57 30 28 48 83 123 162 194 215 227 229 225 215 204 191 179 168 159 153 150 149 151 156 163 172 184 196 209 220 228 229 222 206 178 142 101 62 34 26 44 87 144 199 228 217 166 94 37 30 81 163 223 215 139 52 29 96 195 227 154 50 35 133 225 188 67 32 139 229 156 35 74 209 194 53 58 204 191 43 81 0 0 0 0 0 0 0 0 0
0 0 0 0 0 0 0 0 0 0 229 154 43 45 153 228 183 74 26 85 186 229 179 84 27 51 131 207 228 185 109 45 26 57 118 182 222 227 199 151 99 56 31 26 39 65 98 131 162 187 206 218 226 229 229 228 226 225 223 223 224 225 227 229 229 228 223 213 197 175 146 114 80 50 30 27 44 81 133 185 222 227 195 134 67 28 39 101 180 228 208 129 47 30 97 193 228 161 58 30 116 217 205 89 26 108 220 189 58 43 174 222 96 29 155 225 92 35 0 0 0 0 0 0 0 0 0 0
0 0 0 0 0 0 0 0 0 0 0 225 131 33 57 168 229 174 68 26 87 185 229 184 92 30 42 115 194 229 204 136 66 28 36 82 144 198 227 225 196 153 105 65 38 26 29 42 63 87 112 134 154 171 183 193 200 204 206 207 205 202 197 189 178 163 145 123 99 74 51 33 26 31 53 89 135 183 218 229 209 159 96 43 26 58 127 199 229 195 113 40 33 103 196 228 163 61 28 106 210 214 108 26 84 205 211 87 28 135 229 142 28 103 226 150 27 0 0 0 0 0 0 0 0 0 0 0
0 0 0 0 0 0 0 0 0 0 0 202 217 113 28 67 177 229 170 66 26 84 180 229 193 105 36 33 93 173 224 220 168 98 43 26 48 98 156 203 227 226 203 167 126 88 57 37 27 26 32 42 55 68 80 91 100 106 109 110 108 103 96 86 74 61 48 36 28 26 32 48 74 111 152 192 220 229 212 170 113 58 27 37 88 160 217 226 175 93 32 40 116 203 227 160 61 28 101 205 220 122 30 67 188 223 115 26 101 221 180 45 62 203 196 50 65 0 0 0 0 0 0 0 0 0 0 0
0 0 0 0 0 0 0 0 0 0 0 0 213 209 101 26 73 181 229 170 69 26 76 170 227 205 125 48 27 69 145 209 229 199 138 74 34 28 54 102 154 197 223 229 217 192 160 127 96 71 51 38 30 26 26 26 28 29 30 30 30 28 27 26 26 28 34 45 62 85 114 147 180 209 227 227 208 168 116 65 31 29 65 128 193 228 212 147 69 26 52 134 212 223 151 56 29 102 203 222 130 34 56 174 228 138 31 74 203 206 73 37 168 222 90 33 0 0 0 0 0 0 0 0 0 0 0 0
0 0 0 0 0 0 0 0 0 0 0 0 0 219 203 94 26 74 180 229 176 77 26 64 154 222 217 149 68 27 45 109 181 224 223 182 121 65 31 28 51 92 139 181 211 227 229 219 201 178 155 132 112 96 82 72 65 60 57 57 58 62 68 77 89 105 124 145 169 192 213 226 229 218 192 152 105 61 31 28 56 110 173 220 226 185 112 46 27 73 157 222 215 136 48 31 108 206 222 132 36 51 164 229 154 40 56 184 221 102 26 131 229 134 26 0 0 0 0 0 0 0 0 0 0 0 0 0
0 0 0 0 0 0 0 0 0 0 0 0 0 0 222 201 93 26 71 174 229 186 90 28 50 132 209 227 178 98 38 29 71 139 200 229 217 174 118 67 34 26 40 71 110 149 182 207 223 229 228 222 213 202 192 182 174 169 166 165 167 172 179 188 198 209 219 226 229 226 214 192 160 122 82 47 28 30 58 107 165 212 229 205 144 74 29 39 102 184 229 200 115 38 37 120 211 219 129 36 49 158 229 165 48 45 166 228 128 27 99 222 171 36 0 0 0 0 0 0 0 0 0 0 0 0 0 0
0 0 0 0 0 0 0 0 0 0 0 0 0 0 130 222 202 97 27 63 163 228 199 109 36 36 105 188 229 205 137 64 27 39 91 156 208 229 217 179 128 80 45 27 28 44 70 100 131 159 182 200 212 221 226 228 229 229 229 229 229 229 229 227 223 216 205 189 167 141 110 79 51 31 26 38 70 117 169 212 229 212 162 95 41 27 65 140 209 228 177 89 29 49 138 219 213 120 34 51 159 229 170 54 38 152 229 149 33 75 208 197 58 51 0 0 0 0 0 0 0 0 0 0 0 0 0 0
0 0 0 0 0 0 0 0 0 0 0 0 0 0 0 128 220 206 106 30 52 146 222 214 134 51 27 74 155 218 225 178 107 47 26 47 99 159 206 228 223 194 152 108 70 42 28 26 34 49 67 87 106 123 137 149 157 163 166 166 164 160 152 141 128 112 93 73 54 38 28 26 37 61 98 142 186 219 229 211 165 104 50 26 46 108 181 227 213 144 62 26 68 161 226 202 105 30 57 164 229 170 56 36 143 229 163 41 58 191 214 82 34 0 0 0 0 0 0 0 0 0 0 0 0 0 0 0
0 0 0 0 0 0 0 0 0 0 0 0 0 0 0 0 121 216 213 121 37 40 124 209 225 165 78 28 45 114 189 228 214 159 91 41 26 47 94 148 195 223 229 215 187 151 115 83 57 40 30 26 26 30 35 41 46 49 52 52 50 47 42 37 32 27 26 28 36 52 75 106 142 179 210 228 226 201 156 100 51 26 39 90 159 215 227 183 104 38 32 97 186 229 184 86 26 69 175 229 165 54 36 140 228 171 48 48 176 223 104 26 0 0 0 0 0 0 0 0 0 0 0 0 0 0 0 0
0 0 0 0 0 0 0 0 0 0 0 0 0 0 0 0 0 108 207 222 142 49 30 96 186 229 196 115 44 27 70 143 206 229 206 151 89 42 26 39 76 124 170 205 225 229 220 200 176 150 124 102 83 69 57 50 44 41 39 39 40 43 48 55 65 79 96 118 143 169 195 216 228 227 210 177 131 82 43 26 40 86 150 207 229 203 136 62 26 54 134 211 225 158 64 26 86 189 228 154 48 38 143 228 174 52 43 165 227 122 26 0 0 0 0 0 0 0 0 0 0 0 0 0 0 0 0 0
0 0 0 0 0 0 0 0 0 0 0 0 0 0 0 0 0 0 91 193 228 167 71 26 66 153 220 220 159 79 30 36 89 159 213 229 206 156 99 53 28 29 51 87 127 165 196 217 227 229 224 215 203 190 178 168 160 154 151 151 153 158 166 175 187 199 212 222 229 229 220 201 172 135 93 56 31 27 50 96 154 206 229 211 155 83 32 34 93 176 227 207 124 42 34 111 206 222 137 40 44 151 229 172 53 41 159 229 135 28 0 0 0 0 0 0 0 0 0 0 0 0 0 0 0 0 0 0
0 0 0 0 0 0 0 0 0 0 0 0 0 0 0 0 0 0 0 70 171 229 194 102 33 39 111 193 229 201 130 60 26 42 96 161 211 229 214 174 124 76 42 27 29 46 73 103 134 161 184 201 214 221 226 228 229 229 229 229 229 229 229 227 223 216 205 188 167 140 110 78 50 31 26 39 72 120 172 213 229 211 159 92 39 28 68 144 212 227 173 85 28 52 143 221 210 114 31 55 164 229 164 49 42 159 229 141 31 0 0 0 0 0 0 0 0 0 0 0 0 0 0 0 0 0 0 0
0 0 0 0 0 0 0 0 0 0 0 0 0 0 0 0 0 0 0 0 49 140 219 217 141 56 26 68 148 214 227 185 115 53 26 42 90 150 200 227 226 201 162 118 78 48 31 26 30 42 58 76 94 111 125 136 145 151 154 154 152 147 139 128 114 98 80 62 45 32 26 29 45 74 113 158 198 225 227 201 149 88 40 26 58 125 195 229 202 126 49 28 84 178 229 188 87 26 73 182 228 151 43 47 163 229 142 32 0 0 0 0 0 0 0 0 0 0 0 0 0 0 0 0 0 0 0 0
0 0 0 0 0 0 0 0 0 0 0 0 0 0 0 0 0 0 0 0 0 32 103 195 229 183 97 34 34 93 170 222 224 179 113 55 27 35 73 125 176 212 229 225 205 174 140 106 78 55 40 31 26 26 27 30 33 35 36 37 35 33 31 28 26 26 29 38 52 74 102 135 170 202 224 229 213 177 125 72 34 27 59 120 187 227 215 153 74 27 49 129 210 224 154 58 28 99 202 222 132 35 56 173 228 137 31 0 0 0 0 0 0 0 0 0 0 0 0 0 0 0 0 0 0 0 0 0
0 0 0 0 0 0 0 0 0 0 0 0 0 0 0 0 0 0 0 0 0 0 26 65 155 222 217 150 69 27 45 108 179 224 224 184 125 68 33 27 48 87 133 176 207 225 229 222 206 185 163 141 122 105 91 81 73 69 66 66 68 72 79 89 102 119 138 160 182 203 220 229 226 209 178 135 88 48 27 34 71 130 190 227 219 166 91 35 33 93 178 228 200 112 35 42 133 219 209 106 28 71 188 225 127 29 0 0 0 0 0 0 0 0 0 0 0 0 0 0 0 0 0 0 0 0 0 0
0 0 0 0 0 0 0 0 0 0 0 0 0 0 0 0 0 0 0 0 0 0 0 38 35 105 190 229 201 127 56 26 49 109 176 220 228 200 150 96 52 29 28 46 77 114 150 181 204 219 227 229 227 222 216 210 205 201 199 199 200 204 209 215 222 227 229 228 221 206 183 152 116 79 47 28 29 53 98 154 204 229 216 165 96 40 28 73 152 218 222 157 67 26 73 171 229 184 77 26 93 204 217 110 26 0 0 0 0 0 0 0 0 0 0 0 0 0 0 0 0 0 0 0 0 0 0 0
0 0 0 0 0 0 0 0 0 0 0 0 0 0 0 0 0 0 0 0 0 0 0 0 0 26 56 135 208 229 190 118 53 26 45 97 159 208 229 219 186 140 93 56 33 26 32 48 70 95 120 142 161 177 188 197 203 207 209 209 207 204 198 190 178 163 144 122 97 72 49 32 26 33 56 94 141 188 221 228 204 151 87 38 28 66 139 207 229 185 100 34 39 118 207 224 147 49 34 124 219 203 89 0 0 0 0 0 0 0 0 0 0 0 0 0 0 0 0 0 0 0 0 0 0 0 0 0
0 0 0 0 0 0 0 0 0 0 0 0 0 0 0 0 0 0 0 0 0 0 0 0 0 0 48 27 73 152 215 227 189 122 60 27 34 74 129 181 217 229 220 193 156 118 83 56 38 28 26 28 35 43 52 60 67 71 74 74 72 67 61 53 44 36 29 26 28 37 55 83 118 157 193 220 229 215 176 122 67 31 31 71 139 203 229 198 123 48 27 80 171 228 198 102 29 56 160 229 179 65 0 0 0 0 0 0 0 0 0 0 0 0 0 0 0 0 0 0 0 0 0 0 0 0 0 0
0 0 0 0 0 0 0 0 0 0 0 0 0 0 0 0 0 0 0 0 0 0 0 0 0 0 0 101 37 31 81 156 214 229 198 140 79 37 26 45 85 133 178 210 227 228 216 195 170 143 118 96 78 64 54 47 42 39 37 37 39 41 46 53 63 77 95 117 142 169 195 216 228 227 209 175 129 80 41 26 42 90 154 209 229 200 131 58 26 59 141 215 222 151 58 27 94 196 226 145 42 0 0 0 0 0 0 0 0 0 0 0 0 0 0 0 0 0 0 0 0 0 0 0 0 0 0 0
0 0 0 0 0 0 0 0 0 0 0 0 0 0 0 0 0 0 0 0 0 0 0 0 0 0 0 0 0 90 34 31 77 146 204 229 215 170 114 64 33 26 41 72 110 149 182 207 222 229 229 223 215 205 195 186 179 174 171 171 174 179 186 194 204 214 223 228 229 222 207 181 147 108 69 39 26 36 70 124 180 221 227 191 125 58 26 51 123 201 229 183 92 29 51 145 223 205 103 0 0 0 0 0 0 0 0 0 0 0 0 0 0 0 0 0 0 0 0 0 0 0 0 0 0 0 0 0
0 0 0 0 0 0 0 0 0 0 0 0 0 0 0 0 0 0 0 0 0 0 0 0 0 0 0 0 0 0 167 92 38 28 62 122 182 221 228 206 164 115 72 41 27 28 42 65 91 118 143 165 182 195 205 212 216 219 220 220 219 216 212 205 195 182 165 143 118 90 64 41 28 27 43 76 122 171 212 229 215 169 105 48 26 53 121 194 229 199 118 42 32 101 195 228 163 61 0 0 0 0 0 0 0 0 0 0 0 0 0 0 0 0 0 0 0 0 0 0 0 0 0 0 0 0 0 0
0 0 0 0 0 0 0 0 0 0 0 0 0 0 0 0 0 0 0 0 0 0 0 0 0 0 0 0 0 0 0 0 176 108 50 26 41 86 142 192 222 229 213 182 144 105 72 48 33 26 27 32 41 50 60 69 76 81 83 83 81 76 69 60 50 40 32 26 26 33 49 75 109 148 187 217 229 219 183 130 73 33 29 65 132 199 229 203 129 53 26 74 165 227 202 108 0 0 0 0 0 0 0 0 0 0 0 0 0 0 0 0 0 0 0 0 0 0 0 0 0 0 0 0 0 0 0 0
0 0 0 0 0 0 0 0 0 0 0 0 0 0 0 0 0 0 0 0 0 0 0 0 0 0 0 0 0 0 0 0 0 0 196 137 76 36 26 46 87 135 180 212 228 228 215 194 169 142 117 95 78 64 54 46 42 39 37 37 39 42 47 54 64 78 96 118 144 171 196 217 229 226 208 173 126 78 39 26 44 93 157 211 229 197 127 55 26 62 145 217 220 146 0 0 0 0 0 0 0 0 0 0 0 0 0 0 0 0 0 0 0 0 0 0 0 0 0 0 0 0 0 0 0 0 0 0
0 0 0 0 0 0 0 0 0 0 0 0 0 0 0 0 0 0 0 0 0 0 0 0 0 0 0 0 0 0 0 0 0 0 0 0 219 178 123 71 37 26 37 64 101 139 173 200 218 227 229 226 220 211 203 195 188 184 182 182 184 189 195 203 212 220 227 229 227 217 197 169 134 95 59 33 26 43 83 138 192 226 222 179 110 47 26 62 139 211 226 168 0 0 0 0 0 0 0 0 0 0 0 0 0 0 0 0 0 0 0 0 0 0 0 0 0 0 0 0 0 0 0 0 0 0 0 0
0 0 0 0 0 0 0 0 0 0 0 0 0 0 0 0 0 0 0 0 0 0 0 0 0 0 0 0 0 0 0 0 0 0 0 0 0 0 229 217 182 136 90 54 32 26 33 49 72 97 121 143 162 177 189 197 203 207 208 208 206 203 197 188 176 161 141 119 94 69 47 31 26 35 60 99 147 193 223 227 199 144 80 34 30 73 147 212 227 177 0 0 0 0 0 0 0 0 0 0 0 0 0 0 0 0 0 0 0 0 0 0 0 0 0 0 0 0 0 0 0 0 0 0 0 0 0 0
0 0 0 0 0 0 0 0 0 0 0 0 0 0 0 0 0 0 0 0 0 0 0 0 0 0 0 0 0 0 0 0 0 0 0 0 0 0 0 0 207 228 226 206 174 137 102 72 49 35 27 26 28 33 39 45 50 54 56 56 53 50 44 38 32 28 26 28 36 52 76 108 145 182 212 228 224 197 149 93 46 26 44 99 169 220 224 172 0 0 0 0 0 0 0 0 0 0 0 0 0 0 0 0 0 0 0 0 0 0 0 0 0 0 0 0 0 0 0 0 0 0 0 0 0 0 0 0
0 0 0 0 0 0 0 0 0 0 0 0 0 0 0 0 0 0 0 0 0 0 0 0 0 0 0 0 0 0 0 0 0 0 0 0 0 0 0 0 0 0 0 180 210 226 229 220 204 183 161 139 120 104 91 81 74 69 67 67 69 74 82 92 106 123 142 164 187 207 223 229 224 204 171 127 80 43 26 38 80 141 199 229 213 0 0 0 0 0 0 0 0 0 0 0 0 0 0 0 0 0 0 0 0 0 0 0 0 0 0 0 0 0 0 0 0 0 0 0 0 0 0 0 0 0 0 0
0 0 0 0 0 0 0 0 0 0 0 0 0 0 0 0 0 0 0 0 0 0 0 0 0 0 0 0 0 0 0 0 0 0 0 0 0 0 0 0 0 0 0 0 0 0 120 153 181 202 217 225 229 229 228 225 222 220 219 219 220 223 225 228 229 229 224 214 198 175 146 112 78 47 29 27 47 88 141 192 225 224 0 0 0 0 0 0 0 0 0 0 0 0 0 0 0 0 0 0 0 0 0 0 0 0 0 0 0 0 0 0 0 0 0 0 0 0 0 0 0 0 0 0 0 0 0 0
0 0 0 0 0 0 0 0 0 0 0 0 0 0 0 0 0 0 0 0 0 0 0 0 0 0 0 0 0 0 0 0 0 0 0 0 0 0 0 0 0 0 0 0 0 0 0 0 0 0 61 79 96 112 126 137 145 150 153 152 149 144 135 124 109 93 75 57 41 29 26 32 51 83 124 168 206 228 0 0 0 0 0 0 0 0 0 0 0 0 0 0 0 0 0 0 0 0 0 0 0 0 0 0 0 0 0 0 0 0 0 0 0 0 0 0 0 0 0 0 0 0 0 0 0 0 0 0
0 0 0 0 0 0 0 0 0 0 0 0 0 0 0 0 0 0 0 0 0 0 0 0 0 0 0 0 0 0 0 0 0 0 0 0 0 0 0 0 0 0 0 0 0 0 0 0 0 0 0 0 0 0 0 0 26 26 26 26 26 26 27 29 34 42 55 73 96 124 155 185 0 0 0 0 0 0 0 0 0 0 0 0 0 0 0 0 0 0 0 0 0 0 0 0 0 0 0 0 0 0 0 0 0 0 0 0 0 0 0 0 0 0 0 0 0 0 0 0 0 0 0 0 0 0 0 0
